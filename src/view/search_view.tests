// Finding a job with /.
import ../queues { small_queue }
import ./driver { backspace, busy_after, down, end, escape, screen_after, selection_after }

const turkish_queue = """
  machines 64
  now 2027-01-11 08:00
  job first ann 1 1h
  job fold Yılmaz 1 1h
  job dock İpek 1 1h
  job scan Işık 1 1h
  """

test "/ finds the next job by a part of its name or owner" {
  expect selection_after("/LON\r").starts_with("3 long")
  expect selection_after("/ann\r").starts_with("4 quick")
  expect selection_after("/ann\r/ann\r").starts_with("1 first")
  expect selection_after("/quick\rt" + down).starts_with("2 first")
}

test "a search ignores case and spaces at its ends, and can come round to the selected job" {
  queue = small_queue + "\njob Fold Émile 1 1h"
  expect screen_after(each("/fold\r", "/émi\r", "/ fold \r"), queue).contains("limits for Fold")
  expect screen_after("/first\r") == screen_after("")
}

test "a search finds a name however its accents are stored, and whatever its capitals are" {
  (owner, typed) = each(
    ("Jose\u{301}", "Jos\u{e9}"),
    ("Jos\u{e9}", "Jose\u{301}"),
    ("Κωστας", "ΚΩΣ"),
    ("Weiß", "WEISS"),
  )
  expect screen_after("/{typed}\r", "{small_queue}\njob fold {owner} 1 1h")
    .contains("limits for fold")
}

test "a search ignores case in Turkish names, but not their other accents" {
  (typed, name) = each(
    ("YILMAZ", "fold"),
    ("yilmaz", "fold"),
    ("ipek", "dock"),
    ("IPEK", "dock"),
    ("ışık", "scan"),
    ("IŞIK", "scan"),
  )
  expect screen_after("/{typed}\r", turkish_queue).contains("limits for {name}")
  expect screen_after("/isik\r", turkish_queue).contains("No job matches.")
}

test "a search that finds nothing says so, and can be corrected or canceled" {
  expect screen_after("/longer\r").contains("No job matches.")
  expect not screen_after("/longer\r{backspace}").contains("No job matches.")
  expect selection_after("/longer\r{backspace}{backspace}\r").starts_with("3 long")
  expect screen_after("/longer\r" + escape) == screen_after("")
}

test "there's no search while a job is carried" { expect screen_after(" /") == screen_after(" ") }

test "an e that's typed into a search is only a letter" {
  expect busy_after("/mesh\r") == busy_after(end)
}
