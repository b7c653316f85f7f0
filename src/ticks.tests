// A ticked answer is saved for just what the customer heard, or else the caller is told.
import test_tabs { BrowserTab, css }
import server/scenarios { becomes_true, wait }
import ../share/call { Verdict }
import ../share/money { Amount }
import ./main { play }
import ./shop { Shop, anns_ticket, new_wheel_and_bell, open_shop, says_it_changed }

with scenarios, test_tabs

// ## Leaving the call

test "a caller is asked before leaving answers unsaved" {
  play(() => {
    shop = open_shop()
    tab = shop.cleo.open_tab("/calls/{anns_ticket(shop)}")
    tab.click("No: Wheel")
    tab.click("Workshop")
    expect tab.address() == "/calls/101"
    tab.click("Save the call")
    expect tab.address() == "/calls"
  })
}

test "a caller is asked before leaving a raised limit unsaved" {
  play(() => {
    shop = open_shop()
    tab = shop.cleo.open_tab("/calls/{anns_ticket(shop)}")
    tab.click("Raise it to $265.00 to fit the rest")
    tab.click("Ann's bicycle")
    expect tab.address() == "/calls/101" and tab.value("New limit") == "265.00"
  })
}

test "a no isn't thrown away when the line drops, and the second try gets no answer" {
  play(() => {
    shop = open_shop()
    tab = shop.cleo.open_tab("/calls/{anns_ticket(shop)}")
    tab.click("Change the answer to Chain")
    tab.click("No: Chain")
    tab.click("No answer")
    expect tab.is_visible("Leave without saving the customer's answers?")
    tab.click("Cancel")
    tab.click("Save the call")
    expect shop.repair(101, "Chain").answer is :no
  })
}

type Said = tick(Verdict) | type_limit | take_offered_limit | clear_limit
type Conversation = List<Said> where it.size <= 4
type WayOut = link | back | no_answer | left_message

fn enter(tab: BrowserTab, said: Said) {
  offer = css("form button.small")
  match said {
    :tick(verdict) => tab.click(css(".to-ask li:first-child .verdict-{verdict.name}"))
    :type_limit => tab.type("New limit", "120")
    :take_offered_limit => if tab.count(offer) == 1 { tab.click(offer) }
    :clear_limit => tab.type("New limit", "")
  }
}

fn shows_an_answer(tab: BrowserTab) -> Bool {
  tab.count(css("[aria-pressed=true]")) > 0 or tab.value("New limit") != ""
}

// If the caller is asked whether to leave, they answer with `agrees`.
fn try_to_leave(tab: BrowserTab, way: WayOut, agrees: Bool) {
  tab.set_allowed(:dialogs, agrees)
  match way {
    :link => tab.click("Calls")
    :back => tab.back()
    :no_answer => tab.click("No answer")
    :left_message => tab.click("Left a message")
  }

  if tab.count(css("dialog[open]")) > 0 {
    tab.click(if agrees { "Leave" } else { "Cancel" })
  }
}

test "whatever the customer has said is only dropped if the caller agrees, and then stays dropped" (
  conversation: Conversation,
  way: WayOut,
) {
  set_time_limit(2m)
  play(() => {
    shop = open_shop()
    _ = anns_ticket(shop)
    tab = shop.cleo.open_tab("/calls")
    tab.click("Call Ann about #101")
    for said in conversation { enter(tab, said) }
    if shows_an_answer(tab) {
      before = (tab.value("New limit"), tab.texts(css("[aria-pressed=true]")))
      try_to_leave(tab, way, false)
      expect tab.address() == "/calls/101"
      expect (tab.value("New limit"), tab.texts(css("[aria-pressed=true]"))) == before
    }

    try_to_leave(tab, way, shows_an_answer(tab))
    expect tab.address() == "/calls"
    tab.click("Ann's bicycle")
    tab.click("Record a call")
    expect not shows_an_answer(tab)
  })
}

// ## A repair that changes under its tick

test "a yes that was ticked before an increase doesn't carry over to it" {
  play(() => {
    shop = open_shop()
    tab = shop.cleo.open_tab("/calls/{anns_ticket(shop)}")
    tab.click("Yes: Wheel")
    shop.reprice(101, "Wheel", 180)
    expect becomes_true(5s, () => tab.is_visible("This was $150.00 when they answered. Ask again."))
    expect tab.attribute("Yes: Wheel", "aria-pressed") == "false"
    expect tab.is_disabled("Save the call")

    // The first press is stopped, since other things may have changed too.
    tab.click("Yes: Wheel")
    tab.click("Save the call")
    expect shop.repair(101, "Wheel").answer is :not_asked
    tab.click("Save the call")
    expect shop.repair(101, "Wheel").answer == :yes(180, "")
  })
}

test "a yes that was ticked before a renaming doesn't carry over to it" {
  play(() => {
    shop = open_shop()
    tab = shop.cleo.open_tab("/calls/{anns_ticket(shop)}")
    tab.click("Yes: Wheel")
    shop.rename(101, "Wheel", "Respray")
    expect becomes_true(5s, () => tab.is_visible("Yes: Respray"))
    expect tab.attribute("Yes: Respray", "aria-pressed") == "false"
    expect tab.is_visible("This was “Wheel” when they answered. Ask again.")
    expect tab.is_disabled("Save the call")

    tab.click("No: Respray")
    for _ in 0..2 { tab.click("Save the call") }
    expect shop.repair(101, "Respray").answer is :no
  })
}

test "an answer that was ticked before the words changed doesn't carry over to them" {
  label = "{each("Yes", "No", "Undecided")}: Rear wheel"
  play(() => {
    shop = open_shop()
    number = new_wheel_and_bell(shop)
    tab = shop.cleo.open_tab("/calls/{number}")
    tab.click(label)
    shop.reword(number, "Rear wheel", "Used wheel")
    expect becomes_true(
      5s,
      () => tab.is_visible("The words were “New wheel” when they answered. Ask again."),
    )
    expect tab.attribute(label, "aria-pressed") == "false" and tab.is_disabled("Save the call")

    // A new price doesn't hide the new words.
    shop.reprice(number, "Rear wheel", 120)
    both = "This was $150.00, and the words were “New wheel” when they answered. Ask again."
    expect becomes_true(5s, () => tab.is_visible(both))
    tab.click("Yes: Rear wheel")
    for _ in 0..2 { tab.click("Save the call") }
    expect shop.repair(number, "Rear wheel").answer == :yes(120, "Used wheel")
  })
}

// ## A repair that's removed, and a call that's ending

fn notices(tab: BrowserTab) -> List<Text> { tab.texts(css(".dropped")) }

fn replace(shop: Shop, title: Str, price: Amount) {
  shop.remove(101, title)
  shop.find(101, [(title, price)])
  wait(2s)
}

test "a tick on a repair that's removed is named, and doesn't pass to its namesake" {
  label = each("Yes", "No", "Undecided")
  play(() => {
    shop = open_shop()
    shop.find(shop.check_in("Ann", 100), [("Wheel", 150), ("Fork", 300)])
    tab = shop.cleo.open_tab("/calls/101")
    tab.click("{label}: Wheel")
    replace(shop, "Wheel", 90)
    replace(shop, "Fork", 200)
    notice: Text =
      "The {label} for “Wheel” at $150.00 won't be saved, since that repair was removed."
    expect notices(tab) == [notice]
    tab.click("Change the answer to Wheel")
    expect tab.count(css("[aria-pressed=true]")) == 0

    tab.click("No: Wheel")
    tab.click("Save the call")
    expect shop.repair(101, "Wheel").answer is :not_asked and says_it_changed(tab)
    expect notices(tab) == [notice]
    tab.click("Save the call")
    expect shop.repair(101, "Wheel").answer is :no
    expect shop.set_progress(101, "Wheel", :started) fails e and e.kind is :invalid
    tab.click("Call Ann about #101")
    expect tab.is_visible("Yes: Fork") and notices(tab).is_empty()
  })
}

test "a caller is still asked before leaving a tick whose repair was removed" {
  play(() => {
    shop = open_shop()
    shop.find(shop.check_in("Ann", 100), [("Wheel", 150)])
    tab = shop.cleo.open_tab("/calls/101")
    tab.click("No: Wheel")
    shop.remove(101, "Wheel")
    expect becomes_true(5s, () => notices(tab).size == 1)
    tab.click("No answer")
    expect tab.is_visible("Leave without saving the customer's answers?")
  })
}

type Row = wheel | fork
type Turn = tick(Row, Verdict) | replace(Row)
type Turns = List<Turn> where it.size <= 4

table title_of(row: Row) -> Str {
  :wheel => "Wheel"
  :fork  => "Fork"
}

table label_of(verdict: Verdict) -> Str {
  :yes       => "Yes"
  :no        => "No"
  :undecided => "Undecided"
}

// Checks that every answer that the caller could tick was saved, or that the screen named it.
// `late` is ticked while the press is on its way, if its button lets it be.
fn try_ticks(turns: [Turn], button: Str, late: Row?) {
  shop = open_shop()
  shop.find(shop.check_in("Ann", 100), [("Wheel", 150), ("Fork", 300)])
  tab = shop.cleo.open_tab("/calls/101")
  var ticks = Map<Text, Verdict>(), named = List<Text>(), is_changed = false
  for turn in turns {
    match turn {
      :tick(row, verdict) => {
        tab.click("{label_of(verdict)}: {title_of(row)}")
        if ticks.swap_remove(title_of(row)) != verdict { ticks[title_of(row)] = verdict }
      }
      :replace(row) => {
        was = shop.repair(101, title_of(row))
        replace(shop, was.title, was.price + 10)
        is_changed = true
        verdict = ticks.swap_remove(was.title) else continue
        named.push("The {label_of(verdict)} for “{was.title}” at ${was.price}")
      }
    }
  }

  expect notices(tab).map(notice => Text(notice.cut_text(" won't").0)).sorted() == named.sorted()
  tab.type("Note", "Friday")
  if is_changed { tab.click(button) }
  tab.set_network(:late_request(1s))
  tab.click(button)
  if late is some(row) and not ticks.has(title_of(row)) and tab.is_enabled("No: {title_of(row)}") {
    tab.click("No: {title_of(row)}")
    ticks[title_of(row)] = :no
  }

  expect becomes_true(5s, () => tab.address() == "/calls")
  for repair in shop.ticket(101).worksheet.repairs {
    expect repair.answer == match ticks.get(repair.title) {
      none => :not_asked
      some(:yes) => :yes(repair.price, "")
      some(:no) => :no
      some(:undecided) => :undecided
    }
  }
}

test "every tick is saved, or else the caller is told that it won't be" (turns: Turns) {
  set_time_limit(2m)
  play(() => try_ticks(turns, "Save the call", none))
}

test "no tick is lost while the call is ending" {
  button = each("Save the call", "No answer", "Left a message")
  play(() => try_ticks([], button, :fork))
}
