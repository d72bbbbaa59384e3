// The whole screen, at odd sizes and with odd names and numbers.
import ../queues { small_queue }
import ./driver { down, end, frame_after, screen_after, squeezed, up }

// Wide, joining, invisible and control characters, which a name in a file may have.
const odd_characters: List<Text> = [
  "a",
  "宽",
  "\u{301}",
  "\u{200d}",
  "👩",
  "\u{fe0f}",
  "\u{1f1f3}",
  "\u{202e}",
  "\x1b",
  "\x00",
]

fn odd_word(choices: [u8]) -> Text {
  choices.map(choice => odd_characters[choice % odd_characters.size]).join("")
}

test "a screen of any size can be drawn" (columns: u8, rows: u8) {
  _ = frame_after(down + "t+" + end, small_queue, columns, rows)
}

test "jobs of any name and length can be moved and drawn, and the selected one is on the chart" (
  jobs: List<(List<u8>, List<u8>, u8, u16)>,
  shutdown_length: u16,
) {
  var queue = "machines 256\nnow 2027-12-31 08:00\njob a b 1 1m\n"
  queue.add("shutdown 2027-12-31 09:00 {Int(shutdown_length) + 1}m\n")
  for at, (name, owner, machines, limit) in jobs {
    queue.add("job {odd_word(name)}{at} {odd_word(owner)}x {Int(machines) + 1} {Int(limit) + 1}m\n")
  }

  screen = frame_after(each("", end, end + "t", end + "1+ " + up), queue).text()
  expect screen.contains("▶") and not screen.contains("\x1b")
}

test "however alike the names are, no two changed starts look the same" (
  prefix: List<u8>,
  suffix: List<u8>,
  middles: [List<u8>; 3],
) {
  names = Set.of(middles.map(middle => "j{odd_word(prefix + middle + suffix)}"))
  var queue = "machines 3\nnow 2027-01-11 08:00\n"
  for name in names { queue.add("job {name} ann 1 1h\n") }
  queue.add("job urgent bob 3 1h")

  rows = frame_after(end + "t", queue).text().lines().filter(line => line.contains("→"))
  expect Set.of(rows.map(row => squeezed(row))).size == names.size + 1
}

test "the largest numbers and the last dates can be drawn" {
  queue = """
    machines 9223372036854775807
    now 0000-01-01 00:00
    shutdown 0000-01-01 00:01 3652424d23h55m
    job 宽宽宽宽宽宽宽宽宽宽宽宽 ann 9223372036854775807 2m
    job b bob 1 1m
    """
  expect screen_after("", queue).contains("9999-12-31 23:56")
  expect screen_after("+".repeat(40), queue).contains("▶")
}
