# distress_call
A Stet package that writes the script of a spoken distress call.
