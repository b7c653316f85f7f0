import ./repair { Answer, Progress }

// The repair's id is its title.
pub fn found(
  title: Str,
  price: Amount,
  answer: Answer = :not_asked,
  progress: Progress = :not_started,
) -> Repair {
  Repair { id: title, title, price, answer, progress }
}

pub fn standings(sheet: Worksheet) -> List<Standing> { sheet.lines().map(line => line.standing) }

fn under(limit: Amount, repairs: List<Repair>) -> List<Standing> {
  standings(Worksheet { limit, repairs })
}

test "repairs are cleared up to the limit, to the cent" {
  repairs: List<Repair> = [found("Brakes", 60), found("Chain", 40)]
  expect under(100, repairs) == [:cleared, :cleared]
  expect under(99.99, repairs) == [:cleared, :over_limit]
  expect under(0, repairs) == [:over_limit, :queued]
  expect under(0, []) == []
}

test "a lesser repair waits behind an unanswered one, even if it's free or has a yes" {
  lesser: List<Repair> = [found("Bell", 5), found("Air", 0), found("Tape", 20, :yes(20, ""))]
  expect under(100, [found("Wheel", 150)] + lesser) == [:over_limit, :queued, :queued, :held]
  expect under(100, [found("Wheel", 1, :undecided)] + lesser)
    == [:undecided, :queued, :queued, :held]
}

test "a yes or a no lets the next repair through, and neither uses the limit" {
  expect under(100, [found("Wheel", 150, :yes(150, "")), found("Chain", 100)])
    == [:agreed, :cleared]
  expect under(100, [found("Wheel", 50, :no), found("Chain", 100)]) == [:declined, :cleared]
}

test "a price above the yes needs a fresh answer, even if it fits the limit" {
  expect under(500, [found("Wheel", 80.01, :yes(80, "")), found("Bell", 5)])
    == [:price_rose, :queued]
  expect under(0, [found("Wheel", each(80, 79.99), :yes(80, ""))]) == [:agreed]
}

test "any other words than the yes need a fresh answer, even if it's cheaper and fits the limit" {
  wheel = found("Wheel", each(80, 70), :yes(80, "New wheel"))
  note = each("Used wheel", "new wheel", "New wheel ", "")
  expect under(500, [Repair { ..wheel, note }, found("Bell", 5)]) == [:reworded, :queued]
  expect under(500, [Repair { ..wheel, note: "New wheel" }]) == [:agreed]
}

test "a more important find takes the limit from a lesser repair, unless that has begun" {
  expect under(100, [found("Brakes", 80), found("Chain", 60)]) == [:cleared, :over_limit]
  chain = found("Chain", 60, progress: each(:started, :done))
  expect under(100, [found("Brakes", 80), chain]) == [:over_limit, :cleared]
}

test "a repair moves above another or to the end, unless one of them has gone" {
  sheet = Worksheet { limit: 0, repairs: [found("A", 1), found("B", 1), found("C", 1)] }
  expect order(sheet.moved("C", "A")) == "CAB" and order(sheet.moved("A", "C")) == "BAC"
  expect order(sheet.moved("A", none)) == "BCA" and order(sheet.moved("A", "B")) == "ABC"
  expect sheet.moved("D", "A") is none and sheet.moved("A", "D") is none
  expect sheet.moved("A", "A") is none
}

fn order(sheet: Worksheet?) -> Text { (sheet else never).repairs.map(it => copy it.id).join("") }
