// README.md's examples have to go as it tells them.
import ../queue_file
import ../queues { busy_queue, monday_queue, probe_queue }
import ./driver { end, frame_after, screen_after, squeezed }

const readme: Str = embed "../../README.md"

// The lines as README.md would set them out.
fn indented(lines: [Str]) -> Text {
  lines.map(line => if line.is_blank() { "\n" } else { "    {line.trim_end()}\n" }).join("")
}

test "the example goes as README.md tells it" {
  expect screen_after("/cata\rt", monday_queue).contains("Changed starts: 8 later")
  expect screen_after("/cata\rtu1", monday_queue).contains(squeezed("""
    Who pays: lindqvist +18h, alvarez +3h
    10 glacier  lindqvist Tue 12 Jan 01:00 → Tue 12 Jan 19:00 +18h
    11 render   alvarez   Tue 12 Jan 19:00 → Tue 12 Jan 22:00  +3h
    7  catalyst okafor    Tue 12 Jan 22:00 → Tue 12 Jan 01:00 -21h
    """))
}

test "the whole screens in README.md are what the program shows" {
  (file, keys) = each((monday_queue, "/cata\rtu1"), (busy_queue, "/cata\rt/ocean\rx"))
  expect readme.contains(indented(frame_after(keys, file).text().lines()))
}

test "the charts in README.md are what the program shows" {
  expect readme.contains(indented(frame_after(each("", end), probe_queue).text().lines()[..7]))
}

test "the queue file in README.md is accepted" {
  (_, some(section)) = readme.cut_text("## The queue file") else panic("it has that heading")
  (example, _) = section.cut_text("\nThe lines")
  expect queue_file.parse(example).jobs.map(job => job.name) == ["genome", "ocean", "catalyst"]
}
