import ./museum

test "the floor plan fills the terminal" {
  var session = ui.Session.new((80, 24))
  frame =
    session.render((edit provider) => with ui.View = edit provider { show(museum.galleries[0]) })
  expect frame.text().contains("█".repeat(80))
  expect frame.text().contains(each("The Cloakroom", " IN ", "EXIT", "<$$>", "▒AA▒"))
}
