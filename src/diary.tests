import ./fixtures { calm_morning, incident }
import ./scenario { Step, Story }
import ./simulation

table Piece | typed: Str | printed: Str {
  letter    | "é"        | "é"
  space     | " "        | " "
  tab       | "\t"       | " "
  line_feed | "\n"       | " "
  carriage  | "\r"       | " "
  escape    | "\u{1B}"   | "\u{FFFD}"
  form_feed | "\u{C}"    | "\u{FFFD}"
}

test "any note stays on one line, with a space for each line break or tab" (pieces: List<Piece>) {
  var typed = "", printed = ""
  for piece in pieces {
    if not (piece is :line_feed and typed.ends_with("\r")) { printed.add(piece.printed) }
    typed.add(piece.typed)
  }

  var scenario =
    calm_morning([Story { incident: incident(0), steps: [Step { at: 61, update: :noted(typed) }] }])
  scenario.span.end = 62
  expect text_of(simulation.run(scenario, 1))
    == "1970-01-01 01:00  east  INC-0 opens with Aiko\n1970-01-01 01:01  east  Aiko notes on INC-0: {printed}\n"
}
