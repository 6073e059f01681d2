// Writes the script of a spoken distress call.

pub module

must be proved
