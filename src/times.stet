// Lengths of time, as people read and write them. The program counts in whole minutes.

pub const hour = 60
pub const day = 24 * hour

const units: [(u8, Int); 3] = [('d', day), ('h', hour), ('m', 1)]

// Reads a length such as 90m, 4h or 1d12h30m. Its units have to go from large to small.
pub fn parse_length(text: Str) -> Int? {
  if text.is_empty() { return none }

  var rest = text, minutes = 0
  for (letter, unit) in units {
    (digits, some(after)) = rest.cut(letter) else continue
    count = try Int.of(try digits.to_u64())
    minutes = try minutes.checked_add(try count.checked_mul(unit))
    rest = after
  }

  if rest.is_empty() { minutes } else { none }
}

// Writes a length exactly, in the form that `parse_length` reads.
pub fn length_text(minutes: Int) -> Text {
  require minutes >= 0

  if minutes == 0 { return "0m" }

  var text = "", left = minutes
  for (letter, unit) in units {
    if left >= unit { text.add("{left / unit}{Char(letter)}") }
    left %= unit
  }

  text
}
