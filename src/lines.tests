test "a line reads back as it was saved, and only a proposal to buy as held" (line: Line, id: Int) {
  saved = SavedLine {
    id,
    details: Details.of(line, 1),
    received: 0,
    has_hold: line.is_held,
    is_open: true,
    pallets: 0,
  }

  is_held = line.is_held and line.booking?.step is some(:to_buy(_))
  expect saved.for_planner(line.order.runs_out_on) == Line { ..line, id, is_held }
}
