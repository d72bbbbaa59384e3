import ./app { App }
import ./queue_file

fn finds(typed: Str, owner: Str) -> Bool {
  var app = App.new(queue_file.parse("machines 1\nnow 2027-01-11 08:00\njob 0 {owner} 1 1h"))
  app.find_next(typed)
}

test "every letter is found by its capital and its small form, however its accents are stored" {
  for code in 0..0x20000 {
    char = Char.of(u32(code)) else continue
    if not unicode.is_upper(char) and not unicode.is_lower(char) { continue }

    letter = "{char}"
    for typed in [unicode.upper(letter), unicode.lower(letter), unicode.lower_simple(letter)] {
      expect finds("<{typed}>", "<{letter}>") and finds("<{letter}>", "<{unicode.nfd(typed)}>")
    }
  }
}

// Each has the spellings that count as one letter.
const letters: List<List<Text>> = [
  ["I", "i", "İ", "ı", "I\u{307}"],
  ["Î", "î", "ı\u{302}", "İ\u{302}"],
  ["S", "s"],
  ["Ş", "ş", "s\u{327}"],
  ["Z", "z"],
  ["Ż", "ż", "z\u{307}"],
]

test "a search tells letters apart by their accents, but not by the dot on an i" {
  (typed, stored) = (each(0..letters.size), each(0..letters.size))
  for spelling in letters[typed] {
    for other in letters[stored] {
      expect finds("a{spelling}", "a{other}b") == (typed == stored)
    }
  }
}
