// These tests run the real main on a fake terminal. Time is simulated, so waiting takes no time.
import sockets { FakeSignals }
import system { FakeDisk, FakeEnv, FakeLog, FakeStdin, FakeStdout }
import unix { FakeTerminal }

fn disk_with_plan() -> FakeDisk {
  var disk = FakeDisk.new()
  disk.files["hall.plan"] = copy "title Room 4\nmap\n#E#\nXw.\nend\nbox A at 3,2\nstops A".bytes
  disk
}

with Env = FakeEnv { vars: Map(), arguments: ["hall.plan"] },
  Fs, Disk = disk_with_plan(),
  Log = FakeLog.new(),
  Signals = FakeSignals.new(),
  Stdin = FakeStdin { input: [], stays_open: true },
  Stdout, Console = FakeStdout.new(),
  Terminal = FakeTerminal.new()

test "q quits, and the terminal is put back" {
  // If the q were lost, the program would rightly keep running.
  run_as_written()
  Stdin.after(2s, "q")
  expect main() == 0 and Terminal.mode is :normal
  expect Stdout.out.contains("Room")
}

test "Ctrl-C isn't a success" {
  run_as_written()
  Stdin.after(1s, "\x03")
  expect main() == 130
}

test "the terminal is put back after SIGTERM" {
  run_as_written()  // If the signal were lost, the program would rightly keep running.
  Signals.after(1s, :term)
  _ = main()
  expect Terminal.mode is :normal and Signals.exit_signal == :term
}

test "it says so if there's no terminal" {
  Terminal.attached = false
  expect main() == 1 and Log.lines.any(line => line.contains("can't use the terminal"))
}

test "a plan with a mistake isn't opened" {
  run_as_written()
  Fs.files["hall.plan"] = copy "map\n?\nend".bytes
  expect main() == 1
  expect Log.lines == ["voterwalk: line 2: ? isn't one of the map's symbols"]
}

test "--sheet prints the sheet, and needs no terminal"
    with Env = FakeEnv { vars: Map(), arguments: ["hall.plan", "--sheet"] } {
  run_as_written()
  Terminal.attached = false
  expect main() == 0 and Stdout.out.starts_with("SETUP SHEET: Room 4\n")
}
