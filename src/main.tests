// These tests run the real main on a fake terminal. Time is simulated, so waiting takes no time.
import sockets { FakeSignals }
import system { FakeDisk, FakeEnv, FakeLog, FakeStdin, FakeStdout }
import unix { FakeTerminal }
import ./view/driver { down }

fn disk_with_queue() -> FakeDisk {
  var disk = FakeDisk.new()
  disk.files["today.queue"] =
    copy "machines 4\nnow 2027-01-11 08:00\njob fold ann 3 2h\njob dock bob 4 1h\n".bytes
  disk
}

with Env = FakeEnv { vars: Map(), arguments: ["today.queue"] },
  Fs, Disk = disk_with_queue(),
  Log = FakeLog.new(),
  Signals = FakeSignals.new(),
  Stdin = FakeStdin { input: [], stays_open: true },
  Stdout, Console = FakeStdout.new(),
  Terminal = FakeTerminal.new()

test "q quits, and the terminal is put back" {
  // If the q were lost, the program would rightly keep running.
  run_as_written()
  Stdin.after(2s, "q")
  expect main() == 0 and Terminal.mode is :normal
  expect Stdout.out.contains("fold")
}

test "Ctrl-C isn't a success" {
  run_as_written()
  Stdin.after(1s, "\x03")
  expect main() == 130
}

test "the terminal is put back after SIGTERM" {
  run_as_written()  // If the signal were lost, the program would rightly keep running.
  Signals.after(1s, :term)
  _ = main()
  expect Terminal.mode is :normal and Signals.exit_signal == :term
}

test "it says so if there's no terminal" {
  Terminal.attached = false
  expect main() == 1 and Log.lines.any(line => line.contains("can't use the terminal"))
}

test "a mistake in the file is reported with its line" {
  run_as_written()
  Fs.files["today.queue"] = copy "machines none\n".bytes
  expect main() == 1
  expect Log.lines == ["rehearse: line 1: expected a machine count of 1 or more, but found `none`"]
}

test "a mistake in the file as a whole names no line" {
  run_as_written()
  Fs.files["today.queue"] = []
  expect main() == 1 and Log.lines == ["rehearse: there's no `machines` line"]
}

test "a missing file is reported" {
  run_as_written()
  _ = Fs.files.swap_remove("today.queue")
  expect main() == 1 and Log.lines == [`rehearse: "today.queue": no such file or folder`]
}

test "a rehearsal shows who pays, and leaves the file as it was" {
  run_as_written()
  Stdin.after(1s, down + "t")
  Stdin.after(2s, "q")
  expect main() == 0 and Stdout.out.contains("+1h")
  expect Fs.files == disk_with_queue().files
}

test "a file can't send control codes to the terminal through a message" {
  run_as_written()
  Fs.files["today.queue"] = copy "\x1b[2J\n".bytes
  expect main() == 1 and Log.lines.size == 1 and not Log.lines[0].contains("\x1b")
}
