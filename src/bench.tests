import unicode
import ../share/worksheet { found }

test "a ticket takes a hundred repairs and no more" {
  var sheet = Worksheet { limit: 100_000 }
  for i in 0..100 { add(edit sheet, found("Spoke {i}", 100_000), none) }
  expect add(edit sheet, found("Bell", 5), none) fails e and e.kind is :invalid
}

test "a repair can't go above one that has been removed" {
  var sheet = Worksheet { limit: 100 }
  expect add(edit sheet, found("Bell", 5), "Chain") fails e and e.kind is :not_found
}

fn repriced(repairs: List<Repair>, price: Amount) -> (Standing, Progress) {
  var sheet = Worksheet { limit: 100, repairs }
  set_price(edit sheet, "Chain", price)
  line = copy (sheet.lines().first_where(line => line.repair.id == "Chain") else never)
  expect line.repair.price == price
  (line.standing, line.repair.progress)
}

test "work under the limit goes on at a higher price only if that fits" {
  chain = found("Chain", 60, progress: :started)
  expect repriced([copy chain], 100) == (:cleared, :started)
  expect repriced([copy chain], 100.01) == (:over_limit, :not_started)
}

test "a higher price can't take the limit from a more important repair" {
  chain = found("Chain", 60, progress: :started)
  expect repriced([found("Brakes", 40), copy chain], 61) == (:over_limit, :not_started)
  expect repriced([found("Frame", 500), copy chain], 61) == (:queued, :not_started)
  expect repriced([found("Frame", 500), copy chain], 59) == (:cleared, :started)
}

test "work on a yes stops at a cent over it, and goes on at anything up to it" {
  repairs: List<Repair> = [found("Frame", 500), found("Chain", 50, :yes(60, ""), :started)]
  expect repriced(repairs, 60.01) == (:price_rose, :not_started)
  expect repriced(repairs, each(0, 60)) == (:agreed, :started)
}

test "a finished repair's price can come down, but not go up" {
  repairs: List<Repair> = [found("Chain", 50, each(:not_asked, :yes(60, "")), :done)]
  expect repriced(repairs, 40).1 is :done
  expect repriced(repairs, 51) fails e and e.message == "A finished repair's price can't go up."
}

test "a repair that an edit stops keeps its mark, its name and its place until it's begun again" {
  var sheet = Worksheet { limit: 100, repairs: [found("Chain", 60, progress: :started)] }
  for price in [Amount(140), 150, 60] {
    set_price(edit sheet, "Chain", price)
    expect sheet.repairs[0].is_stopped_part_way and not sheet.repairs[0].has_begun()
  }

  set_progress(edit sheet, "Chain", :not_started)
  expect rename(edit sheet, "Chain", "Belt") fails e
    and e.message == "“Chain” was stopped part-way, so it can't be renamed."
  expect remove(edit sheet, "Chain") fails e
    and e.message == "“Chain” was stopped part-way, so it can't be removed."
  set_progress(edit sheet, "Chain", each(:started, :done))
  expect not sheet.repairs[0].is_stopped_part_way
}

test "a cheaper price doesn't undo a no" {
  expect repriced([found("Chain", 500, :no)], 1) == (:declined, :not_started)
}

fn standing_on_the_house(repair: Repair) -> Standing {
  var sheet = Worksheet { limit: 0, repairs: [copy repair] }
  put_on_the_house(edit sheet, repair.id)
  expect sheet.repairs == [Repair { ..repair, price: 0, waived_price: repair.price }]
  sheet.lines()[0].standing
}

test "an answer still counts once its repair is on the house" {
  expect standing_on_the_house(found("Chain", each(0.01, 100_000))) is :cleared
  expect standing_on_the_house(found("Chain", 95, :yes(90, ""))) is :agreed
  expect standing_on_the_house(found("Chain", 90, :yes(90, ""), :started)) is :agreed
  expect standing_on_the_house(found("Chain", 90, :yes(90, "Gold"))) is :reworded
  expect standing_on_the_house(found("Chain", 90, :no)) is :declined
  expect standing_on_the_house(found("Chain", 90, :undecided)) is :undecided
}

test "a price that's on the house can't go back up to its yes" {
  var sheet = Worksheet { limit: 100, repairs: [found("Chain", 60, :yes(60, ""))] }
  put_on_the_house(edit sheet, "Chain")
  expect set_price(edit sheet, "Chain", each(0.01, 60)) fails e and e.field == "price"
}

test "a repair on the house is renamed and removed like any other" {
  var sheet = Worksheet { limit: 100, repairs: [found("Chain", 60)] }
  put_on_the_house(edit sheet, "Chain")
  rename(edit sheet, "Chain", "Belt")
  expect sheet.repairs[0].title == "Belt" and sheet.repairs[0].waived_price == some(60)
  remove(edit sheet, "Chain")
  expect sheet.repairs.is_empty()
}

test "new words change nothing else about a repair that has no yes" {
  chain = each(
    found("Chain", 60, :no),
    found("Chain", 60, :undecided),
    found("Chain", 60, progress: :started),
    found("Chain", 60, progress: :done),
  )
  var sheet = Worksheet { limit: 100, repairs: [copy chain] }
  set_words(edit sheet, "Chain", "It's rusty.")
  expect sheet.repairs == [Repair { ..chain, note: "It's rusty." }]
}

test "putting the words back doesn't restore a yes to a lower price" {
  var sheet = Worksheet { limit: 100, repairs: [found("Chain", 60, :yes(60, ""))] }
  set_words(edit sheet, "Chain", "Gold")
  set_price(edit sheet, "Chain", 61)
  set_words(edit sheet, "Chain", "")
  expect sheet.lines()[0].standing is :price_rose
}

test "a repair that's answered or begun can't be renamed or removed" {
  chain = each(
    found("Chain", 60, :yes(60, "")),
    found("Chain", 60, :no),
    found("Chain", 60, :undecided),
    found("Chain", 60, progress: :started),
  )
  var sheet = Worksheet { limit: 100, repairs: [chain] }
  expect rename(edit sheet, "Chain", "Frame") fails e and e.kind is :invalid
  expect remove(edit sheet, "Chain") fails e and e.kind is :invalid
  rename(edit sheet, "Chain", "Chain")
  set_words(edit sheet, "Chain", "It's rusty.")
  expect sheet.repairs[0].note == "It's rusty."
}

test "a refused repair can't be added again with an extra space in its name" {
  var sheet = Worksheet { limit: 100, repairs: [found("Rear wheel", 80, :no)] }
  expect add(edit sheet, found("Rear  wheel", 80), none) fails e
    and e.message == "That repair is already on this ticket."
}

test "a saved repair whose name reads the same as another's can still be edited" {
  repairs: List<Repair> = [found("Rear wheel", 80, :no), found("Rear  wheel", 80, :yes(80, ""))]
  var sheet = Worksheet { limit: 100, repairs }
  rename(edit sheet, "Rear  wheel", "Rear  wheel")
  set_words(edit sheet, "Rear  wheel", "It's bent.")
  expect sheet.repairs[1].note == "It's bent."
}

// What can come before, between or after a name's words, and doesn't show as more than a space.
table Filler       | text: Str {
  space            | " "
  tab              | "\t"
  no_break_space   | "\u{a0}"
  zero_width_space | "\u{200b}"
  soft_hyphen      | "\u{ad}"
  direction_mark   | "\u{200e}"
}

type Fillers = List<Filler> where it.size <= 4

fn spelled(words: [Str], fillers: Fillers, in_capitals: Bool) -> Text {
  gap = fillers.map(filler => filler.text).join("")
  name = "{gap}{words.join(" {gap}")}{gap}"
  if in_capitals { unicode.upper(name) } else { name }
}

test "a name is taken just when another reads the same, however each was typed" (
  fillers: [Fillers; 2],
  in_capitals: Bool,
) {
  listed = spelled(["Rear", "wheel"], fillers[0], false)
  var sheet = Worksheet { limit: 100, repairs: [found(listed, 80, :no), found("Bell", 5)] }
  same = spelled(["Rear", "wheel"], fillers[1], in_capitals)
  expect add(edit sheet, found(same, 80), none) fails e and e.field == "title"
  expect rename(edit sheet, "Bell", same) fails e and e.field == "title"

  add(edit sheet, found(spelled(["Rear", "wheel", "nut"], fillers[1], in_capitals), 1), none)
  rename(edit sheet, "Bell", spelled(["Front", "wheel"], fillers[1], in_capitals))
}
