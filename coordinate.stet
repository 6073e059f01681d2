// Finds the coordinates in typed text, such as 50°12.5'N, and names their marks and hemispheres.

part of phrase

// Whether there's a degree sign here that's followed by the rest of an angle and a hemisphere. The
// search never passes the next degree sign, so the time stays in step with the text's length.
fn Phrase.opens_coordinate(self, at: Size) -> Bool {
  require at < @chars.size
  claim result == (is_degree_sign_at(@chars, at) and leads_to_hemisphere(@chars, at + 1))

  if not @has_degree_sign_at(at) { return false }
  for next in at + 1..@chars.size {
    invariant leads_to_hemisphere(@chars, at + 1) == leads_to_hemisphere(@chars, next)

    if not @has_angle_part_at(next) { return @has_hemisphere_at(next) }
  }

  false
}

fn Phrase.name_in_coordinate(self, at: Size) -> Word? {
  require at < @chars.size
  claim result == coordinate_reading(@chars, at)

  if @has_decimal_point_at(at) { return :plain("decimal") }
  if @has_two_minute_marks_at(at) { return :plain("seconds") }
  unit_name(@chars[at]) else hemisphere_name(@chars[at])
}

table unit_name(c: Char) -> Word? {
  '\'' or '’' or '′'       => :plain("minutes")
  '"' or '”' or '\u{2033}' => :plain("seconds")
  else                     => none
}

table hemisphere_name(c: Char) -> Word? {
  'N'  => :plain("north")
  'S'  => :plain("south")
  'E'  => :plain("east")
  'W'  => :plain("west")
  else => none
}

fn Phrase.has_degree_sign_at(self, at: Int) -> Bool {
  @chars.get(at) is some('°')
    and @has_digit_at(if @chars.get(at - 1) is some(' ') { at - 2 } else { at - 1 })
}

// A mark that's named in a number, such as the comma in 12,5, is a part of that number.
fn Phrase.has_angle_part_at(self, at: Size) -> Bool {
  require at < @chars.size
  claim result == is_angle_part_at(@chars, at)

  @has_digit_at(at)
    or @chars[at] == ' '
    or unit_name(@chars[at]) is not none
    or @has_decimal_point_at(at)
    or @name_in_number(at) is not none
}

// An accent that's typed on its own after an E makes it É, which is no hemisphere.
fn Phrase.has_hemisphere_at(self, at: Size) -> Bool {
  require at < @chars.size
  claim result == is_hemisphere_at(@chars, at)

  if hemisphere_name(@chars[at]) is none { return false }
  next = @chars.get(at + 1) else return true
  class_of(next) is not :letter
    and unicode.category(next) is not :nonspacing_mark | :spacing_mark | :enclosing_mark
}

fn Phrase.has_two_minute_marks_at(self, at: Size) -> Bool {
  @has_minute_mark_at(at) and @has_minute_mark_at(at + 1)
}

fn Phrase.has_minute_mark_at(self, at: Int) -> Bool {
  @chars.get(at) is some(c) and unit_name(c) is some(:plain("minutes"))
}

fn Phrase.has_decimal_point_at(self, at: Size) -> Bool {
  (@has_mark_at(at, '.') or @has_mark_at(at, '·')) and @has_digit_at(at + 1)
}
