// These tests run copies of the real main on a simulated machine.
import extra/tui
import server/scenarios { HostProcess, becomes_true, read_file, start_command, write_file }
import ./halls { tidy }
import ./main

fn shows(program: HostProcess, text: Str) -> Bool {
  becomes_true(2s, () => {
    var pane = tui.Pane.new(80, 24, 0)
    _ = pane.push(program.terminal_output().bytes)
    pane.frame(0).text().contains(text)
  })
}

test "a change is still there after the program is killed" with scenarios {
  scenarios.run(main.main, autostart: false, () => {
    write_file("hall.plan", tidy)
    first = start_command("hall.plan", has_terminal: true)
    expect shows(first, "No problems remain")
    first.type_text("fr")
    expect becomes_true(1s, () => read_file("hall.plan") != some(tidy))
    first.signal(:kill)
    expect shows(start_command("hall.plan", has_terminal: true), "Ada can't use desk Register")
  })
}

test "of two copies that change one plan at once, one saves and the other says that it didn't"
    with scenarios {
  scenarios.run(main.main, autostart: false, () => {
    write_file("hall.plan", tidy)
    adder = start_command("hall.plan", has_terminal: true)
    deleter = start_command("hall.plan", has_terminal: true)
    expect shows(adder, "Room 4") and shows(deleter, "Room 4")
    adder.type_text("nq")
    deleter.type_text("xq")
    codes = (adder.wait_for_exit(5s), deleter.wait_for_exit(5s))
    adder_won = codes.0 == 0
    saved = if adder_won { tidy + "walk Bea from 2,5\n" } else { copy tidy.cut_text("walk").0 }
    expect codes == if adder_won { (0, 1) } else { (1, 0) }
    expect read_file("hall.plan") == some(saved)
  })
}
