import ./worksheet { found }

fn titles(repairs: [Repair]) -> Text { repairs.map(repair => copy repair.title).join(" ") }

test "a call has every kind of unanswered repair, in order, and nothing that's settled" {
  repairs: List<Repair> = [
    found("Chain", 60),
    found("Wheel", 90),
    found("Tape", 20, :no),
    found("Bell", 5),
    found("Rack", 30, :yes(30, "")),
    found("Fork", 301, :yes(300, "")),
    found("Tube", 10, progress: :done),
    found("Seat", 0, :undecided),
  ]
  sheet = Worksheet { limit: 100, repairs }
  expect titles(to_ask(sheet)) == "Wheel Bell Fork Seat" and titles(to_do(sheet)) == "Chain"
}
