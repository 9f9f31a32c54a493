// These tests run the real main on a fake terminal. Time is simulated, so waiting takes no time.
import sockets { FakeSignals }
import system { FakeEnv, FakeLog, FakeStdin, FakeStdout }
import tasks
import unix { FakeTerminal }
import ./halls { annex, barred_annex, disk_with_plan, tidy, walked_annex, with_bea }

with Env = FakeEnv { vars: Map(), arguments: ["hall.plan"] },
  Fs, Disk, FileInfo = disk_with_plan(),
  Log = FakeLog.new(),
  Signals = FakeSignals.new(),
  Stdin = FakeStdin { input: [], stays_open: true },
  Stdout, Console = FakeStdout.new(),
  Terminal = FakeTerminal.new()

test "q puts the terminal back, and prints the sheet" {
  // If the q were lost, the program would rightly keep running.
  run_as_written()
  Stdin.after(2s, "q")
  expect main() == 0 and Terminal.mode is :normal
  expect Stdout.out.contains("SETUP SHEET: Room 4")
}

test "the sheet that's printed has the evening's changes" {
  run_as_written()
  Stdin.after(1s, "nq")
  expect main() == 0
  expect Stdout.out.ends_with("{sheet.text(Survey.new(plan_file.parse(with_bea)))}\n")
}

test "Ctrl-C isn't a success" {
  run_as_written()
  Stdin.after(1s, "\x03")
  expect main() == 130
}

test "the last key is saved and the terminal is put back after SIGTERM" {
  run_as_written()  // If the signal were lost, the program would rightly keep running.
  Stdin.after(1010ms, "n")
  Signals.after(1020ms, :term)
  _ = main()
  expect Fs.files["hall.plan"] == with_bea
  expect Terminal.mode is :normal and Signals.exit_signal == :term
}

test "it says so if there's no terminal" {
  Terminal.attached = false
  expect main() == 1 and Log.lines.any(line => line.contains("can't use the terminal"))
}

test "a plan with a mistake isn't opened" {
  run_as_written()
  Fs.files["hall.plan"] = copy "map\n?\nend".bytes
  expect main() == 1
  expect Log.lines == ["voterwalk: line 2: ? isn't one of the map's symbols"]
}

test "--sheet prints the sheet, and needs no terminal"
    with Env = FakeEnv { vars: Map(), arguments: ["hall.plan", "--sheet"] } {
  run_as_written()
  Terminal.attached = false
  expect main() == 0 and Stdout.out.starts_with("SETUP SHEET: Room 4\n")
}

test "looking at a plan doesn't rewrite it" {
  run_as_written()
  Fs.files["hall.plan"] = copy "\n\n{tidy}".bytes
  Stdin.after(1s, "...f\tq")
  expect main() == 0 and Fs.files["hall.plan"] == "\n\n{tidy}"
}

test "the walks that m finds are saved" {
  run_as_written()
  Fs.files["hall.plan"] = copy annex.bytes
  Stdin.after(1s, "mq")
  expect main() == 0 and Fs.files["hall.plan"] == plan_file.format(plan_file.parse(walked_annex))
}

test "an m that can mend nothing doesn't rewrite the plan" {
  run_as_written()
  Fs.files["hall.plan"] = copy barred_annex.bytes
  Stdin.after(1s, "mq")
  expect main() == 0 and Fs.files["hall.plan"] == barred_annex
}

test "a screen that's put up and a piece that's taken away are saved" {
  run_as_written()
  Fs.files["hall.plan"] = copy walked_annex.bytes
  Stdin.after(1s, "l\x1b[A\x1b[Csf\t\txq")
  expected =
    walked_annex.replace("staff Jo at 8,4", "") + "screen Screen1 at 3,6 facing south length 1"
  expect main() == 0 and Fs.files["hall.plan"] == plan_file.format(plan_file.parse(expected))
}

test "s and x in the other modes don't rewrite the plan" {
  run_as_written()
  Fs.files["hall.plan"] = copy walked_annex.bytes

  // The voter and the cursor are moved to where a screen would fit, and Jo is selected.
  Stdin.after(1s, "...l\x1b[Cwsf\tslxq")
  expect main() == 0 and Fs.files["hall.plan"] == walked_annex
}

test "a plan that can't be saved is printed at the end" {
  run_as_written()
  Fs.free_bytes = 0
  Stdin.after(1s, "n")
  Stdin.after(2s, "q")
  expect main() == 1 and Fs.files["hall.plan"] == tidy
  expect Stdout.out.contains("NOT SAVED") and Stdout.out.contains(with_bea)
}

test "if there's no room for a rescue copy either, it says so and names none" {
  run_as_written()
  Fs.free_bytes = 0
  Stdin.after(1s, "n")
  Stdin.after(2s, "q")
  expect main() == 1 and Fs.files.keys() == ["hall.plan"]
  expect Stdout.out.contains("Can't write a rescue copy") and not Stdout.out.contains(".rescue")
  [message] = Log.lines else panic("there's one message")
  expect message.contains("Can't write a rescue copy") and not message.contains(".rescue")
}

test "the last key is saved if the terminal can't be put back" {
  run_as_written()
  Terminal.set_input_mode.answer_next(:done(:normal))
  Terminal.set_input_mode.answer_next(:failed(:other))
  Stdin.after(1010ms, "nq")
  expect main() == 0 and Fs.files["hall.plan"] == with_bea
}

test "the last key is saved if the terminal is closed" {
  run_as_written()
  Stdin.after(1010ms, "n")
  (code, _) = tasks.all(
    () => main(),
    () => {
      _ = tasks.sleep(1015ms)
      Stdout.lost = true
      Terminal.attached = false
      Signals.after(1ms, :hup)
    },
  )
  expect code == 130 and Fs.files["hall.plan"] == with_bea
}

test "the last key is in a rescue copy if the plan was edited and the terminal is closed" {
  run_as_written()
  Stdin.after(1010ms, "n")
  _ = tasks.all(
    () => main(),
    () => {
      _ = tasks.sleep(1015ms)
      Fs.write_file("hall.plan", "theirs")
      Stdout.lost = true
      Terminal.attached = false
      Signals.after(1ms, :hup)
    },
  )
  expect Fs.files["hall.plan"] == "theirs" and Fs.files["hall.plan.rescue"] == with_bea
}
