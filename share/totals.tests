import ./worksheet { found }

// Each price is a power of two, so a sum says which repairs are in it.
fn sample(limit: Amount) -> Worksheet {
  repairs: List<Repair> = [
    found("Chain", 1, progress: :done),
    found("Pads", 2, progress: :started),
    found("Tube", 4),
    found("Rack", 8, :yes(9, ""), :done),
    found("Wheel", 16),
    found("Tape", 32, :no),
    found("Seat", 64, :yes(64, "")),
    found("Fork", 128, :yes(127.99, "")),
    found("Bell", 256),
  ]
  Worksheet { limit, repairs }
}

test "each repair is counted where it belongs, and only finished ones are billed" {
  expect of(sample(10)) == Totals { cleared: 7, agreed: 72, unanswered: 400 }
  expect of(sample(10)).expected_bill() == 79 and bill(sample(10)) == 9
}

test "a higher limit is offered only while the limit is in the way, and if it's allowed" {
  expect limit_for_the_rest(sample(10)) == some(279)
  expect limit_for_the_rest(sample(23)) is none
  repairs: List<Repair> = [found("Frame", 100_000), found("Bell", 0.01)]
  expect limit_for_the_rest(Worksheet { limit: 0, repairs }) is none
}

test "only the finished repairs that are on the house are added up, at their last prices" {
  var sheet = sample(10)
  expect on_the_house(sheet) is none
  for at in [1, 2, 5] { sheet.repairs[at] = given(sheet.repairs[at]) }
  expect on_the_house(sheet) is none
  for at in [0, 3] { sheet.repairs[at] = given(sheet.repairs[at]) }
  expect on_the_house(sheet) == some(9) and bill(sheet) == 0
}

fn given(repair: Repair) -> Repair { Repair { ..repair, price: 0, waived_price: repair.price } }
