// README.md's examples have to go as it tells them.
import ../queues { busy_queue, monday_queue, probe_queue }
import ./driver { end, frame_after, screen_after, squeezed }

const readme: [u8] = embed "../../README.md"

test "the example goes as README.md tells it" {
  expect screen_after("/cata\rt", monday_queue).contains("Changed starts: 8 later")
  expect screen_after("/cata\rtu1", monday_queue).contains(squeezed("""
    Who pays: lindqvist +18h, alvarez +3h
    10 glacier  lindqvist Tue 12 Jan 01:00 → Tue 12 Jan 19:00 +18h
    11 render   alvarez   Tue 12 Jan 19:00 → Tue 12 Jan 22:00  +3h
    7  catalyst okafor    Tue 12 Jan 22:00 → Tue 12 Jan 01:00 -21h
    """))
}

test "the charts in README.md are what the screen shows" {
  (file, keys) = each(
    (monday_queue, "/cata\rtu1"),
    (busy_queue, "/cata\rt/ocean\rx"),
    (probe_queue, ""),
    (probe_queue, end),
  )
  lines = frame_after(keys, file).text().lines()
  expect readme.contains(lines[..7].map(line => "    {line.trim_end()}\n").join(""))
}
