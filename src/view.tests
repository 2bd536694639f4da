// A Session runs the view with no terminal.

test "two slings are on the screen, and they turn" {
  var state = App.new(), session = ui.Session.new((80, 24))
  start = session.render((edit provider) => with ui.View = edit provider { show(edit state) })
  session.advance(frame_time)
  later = session.render((edit provider) => with ui.View = edit provider { show(edit state) })
  expect start.text().count("●") == 2 and later.text() != start.text()
}
