test "a line reads back as it was saved" (line: Line, id: Int) {
  saved = SavedLine { id, details: Details.of(line, 1), received: 0, is_open: true, pallets: 0 }
  expect saved.for_planner(line.order.runs_out_on) == Line { ..line, id }
}
