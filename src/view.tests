// A Session runs the view with no terminal.
import ./plan_file

test "the screen shows the furnished hall, with its columns and rows numbered" {
  var app = App.new(plan_file.parse("title Room 4\nmap\n#E#\nXw.\nend\nbox A at 3,2\nstops A"))
  var session = ui.Session.new((80, 24))
  frame = session.render((edit provider) => with ui.View = edit provider { show(edit app) })
  expect frame.text().lines()[..4] == ["Room 4", "  1   3", "1 ██IN██", "2 EXw []"]
}
