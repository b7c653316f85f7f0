import test_tabs { BrowserTab, css }
import server/scenarios { becomes_true, wait }
import ../share/call { Verdict }
import ../share/money { Amount }
import ../share/worksheet { standings }
import ./main { play }
import ./shop {
  Shop, anns_ticket, new_wheel_and_bell, open_shop, read_repairs, read_spending, says_it_changed,
}

with scenarios

test "a call is recorded whole, by the counter alone" {
  play(() => {
    shop = open_shop()
    number = shop.check_in("Ann", 100)
    shop.find(number, [("Wheel", 150), ("Bell", 5), ("Tape", 120)])
    calling = shop.call(number, [("Wheel", :yes), ("Bell", :no)], limit: 120)
    expect shop.max.send(calling) fails e and e.message == "Only counter staff can do that."
    shop.cleo.send(calling)
    expect standings(shop.ticket(number).worksheet) == [:agreed, :declined, :cleared]
    expect shop.cleo.send(Server.history.of_ticket(number))[0].events
      == [:answered("Wheel", 150, :yes), :answered("Bell", 5, :no), :limit_changed(100, 120)]
    expect shop.cleo.send(shop.call(number, [])) fails e and e.kind is :invalid
  })
}

test "a call is saved once, even if the server crashes or its disk fails" {
  play(() => {
    shop = open_shop()
    number = shop.check_in("Ann", 100)
    shop.find(number, [("Wheel", 150)])
    calling = shop.call(number, [("Wheel", :yes)])
    same_call = shop.cleo.with_header("idempotency-key", "first-call")
    _ = simulate(() => same_call.post_call(calling))
    same_call.send(calling)
    expect shop.repair(number, "Wheel").answer == :yes(150, "")
    expect shop.cleo.send(Server.history.of_ticket(number)).size == 3
  })
}

// ## Through the page

test "the caller sees what the answers come to, and then saves them" with test_tabs {
  play(() => {
    shop = open_shop()
    tab = shop.cleo.open_tab("/tickets/{anns_ticket(shop)}")
    tab.click("Record a call")
    expect tab.attribute("555-0142", "href") == "tel:5550142"
    expect tab.texts(css(".to-ask strong")) == ["Wheel", "Tape", "Bell"]
    tab.click("Yes: Wheel")
    tab.click("No: Tape")
    expect tab.texts(css(".outcome")) == [
      "Goes ahead at this price.",
      "Won't be done.",
      "Fits the limit, so it goes ahead unless they say no.",
    ]
    expect read_spending(tab) == [
      "$100.00 limit",
      "$55.00 left",
      "Cleared without a call $45.00",
      "Customer said yes $150.00",
      "Expected bill $195.00",
    ]
    expect shop.repair(101, "Wheel").answer is :not_asked

    tab.type("Note", "Wants it by Friday.")
    tab.set_network(each(:ok, :lost_reply(1)))
    tab.click("Save the call")
    wait(45s)
    tab.visit("/tickets/101")
    expect read_repairs(tab) == [
      "Chain, $40.00, Within the limit", "Wheel, $150.00, Customer said yes",
      "Tape, $70.00, Customer said no", "Bell, $5.00, Within the limit",
    ]
    expect tab.texts(css(".history p"))[..4] == [
      "Customer said yes to “Wheel” at $150.00",
      "Customer said no to “Tape” at $70.00",
      "Note: Wants it by Friday.",
      "Found “Bell”, $5.00",
    ]
  })
}

test "the caller is offered the limit that fits the rest, and a bad one is explained"
    with test_tabs {
  play(() => {
    shop = open_shop()
    tab = shop.cleo.open_tab("/calls/{anns_ticket(shop)}")
    tab.type("New limit", "lots")
    expect tab.is_visible("Enter a limit from 0 to 100,000, in digits.")
    expect tab.is_disabled("Save the call")

    tab.type("New limit", "")
    tab.click("No: Tape")
    tab.click("Raise it to $195.00 to fit the rest")
    tab.click("Save the call")
    sheet = shop.ticket(101).worksheet
    expect sheet.limit == 195 and standings(sheet) == [:cleared, :cleared, :declined, :cleared]
  })
}

test "a yes that was ticked before an increase doesn't carry over to it" with test_tabs {
  play(() => {
    shop = open_shop()
    tab = shop.cleo.open_tab("/calls/{anns_ticket(shop)}")
    tab.click("Yes: Wheel")
    shop.reprice(101, "Wheel", 180)
    expect becomes_true(5s, () => tab.is_visible("This was $150.00 when they answered. Ask again."))
    expect tab.attribute("Yes: Wheel", "aria-pressed") == "false"
    expect tab.is_disabled("Save the call")

    // The first press is stopped, since other things may have changed too.
    tab.click("Yes: Wheel")
    tab.click("Save the call")
    expect shop.repair(101, "Wheel").answer is :not_asked
    tab.click("Save the call")
    expect shop.repair(101, "Wheel").answer == :yes(180, "")
  })
}

test "a yes that was ticked before a renaming doesn't carry over to it" with test_tabs {
  play(() => {
    shop = open_shop()
    tab = shop.cleo.open_tab("/calls/{anns_ticket(shop)}")
    tab.click("Yes: Wheel")
    shop.rename(101, "Wheel", "Respray")
    expect becomes_true(5s, () => tab.is_visible("Yes: Respray"))
    expect tab.attribute("Yes: Respray", "aria-pressed") == "false"
    expect tab.is_visible("This was “Wheel” when they answered. Ask again.")
    expect tab.is_disabled("Save the call")

    tab.click("No: Respray")
    for _ in 0..2 { tab.click("Save the call") }
    expect shop.repair(101, "Respray").answer is :no
  })
}

test "a customer changes their mind about a cleared repair, and a held yes counts in the bill"
    with test_tabs {
  play(() => {
    shop = open_shop()
    tab = shop.cleo.open_tab("/calls/{anns_ticket(shop)}")
    tab.click("Change the answer to Chain")
    tab.click("No: Chain")
    tab.click("Undecided: Wheel")
    tab.click("Yes: Tape")
    tab.click("Yes: Bell")
    tab.click("Yes: Bell")
    expect read_spending(tab)[2..] == [
      "Cleared without a call $0.00",
      "Customer said yes $70.00",
      "Expected bill $70.00",
      "Still unanswered $155.00",
    ]
    tab.click("Save the call")
    expect standings(shop.ticket(101).worksheet) == [:declined, :undecided, :held, :queued]
    expect shop.max.open_tab("/calls/101").is_visible("Only counter staff can do that.")
  })
}

test "no badge contradicts a tick or a new limit, and each comes back if that's taken back"
    with test_tabs {
  play(() => {
    shop = open_shop()
    number = anns_ticket(shop)
    shop.cleo.send(shop.call(number, [("Tape", :no), ("Bell", :undecided)]))
    tab = shop.cleo.open_tab("/calls/{number}")
    saved: List<Text> = [
      "Over the limit",
      "Customer is undecided",
      "Within the limit",
      "Customer said no",
    ]
    expect tab.texts(css(".standing")) == saved
    for title in ["Chain", "Tape"] { tab.click("Change the answer to {title}") }
    ticks = ["Yes: Wheel", "Yes: Bell", "No: Chain", "Yes: Tape"]
    for tick in ticks { tab.click(tick) }
    expect tab.texts(css(".standing")).is_empty()

    // A limit that can't be read leaves the call with no outcome, but the ticks are still there.
    tab.type("New limit", "lots")
    expect tab.texts(css(".standing")).is_empty()
    for tick in ticks { tab.click(tick) }
    expect tab.texts(css(".standing")) == saved
    tab.type("New limit", "190")
    expect tab.texts(css(".standing")) == saved[1..]
  })
}

test "a missed call keeps its note, and its limit is neither saved nor offered again"
    with test_tabs {
  play(() => {
    shop = open_shop()
    tab = shop.cleo.open_tab("/calls/{anns_ticket(shop)}")
    tab.type("New limit", "500")
    tab.type("Note", "Try after five.")
    tab.click("Left a message")
    tab.click("Leave")
    tab.click("Call Ann about #101")
    expect tab.texts(css(".history p"))[..3]
      == ["Started a call", "Called, and left a message", "Note: Try after five."]
    expect tab.value("New limit") == "" and shop.ticket(101).worksheet.limit == 100
    expect tab.value("Note") == ""
  })
}

test "a caller is asked before leaving answers unsaved" with test_tabs {
  play(() => {
    shop = open_shop()
    tab = shop.cleo.open_tab("/calls/{anns_ticket(shop)}")
    tab.click("No: Wheel")
    tab.click("Workshop")
    expect tab.address() == "/calls/101"
    tab.click("Save the call")
    expect tab.address() == "/calls"
  })
}

test "a caller is asked before leaving a raised limit unsaved" with test_tabs {
  play(() => {
    shop = open_shop()
    tab = shop.cleo.open_tab("/calls/{anns_ticket(shop)}")
    tab.click("Raise it to $265.00 to fit the rest")
    tab.click("Ann's bicycle")
    expect tab.address() == "/calls/101" and tab.value("New limit") == "265.00"
  })
}

test "a no isn't thrown away when the line drops, and the second try gets no answer"
    with test_tabs {
  play(() => {
    shop = open_shop()
    tab = shop.cleo.open_tab("/calls/{anns_ticket(shop)}")
    tab.click("Change the answer to Chain")
    tab.click("No: Chain")
    tab.click("No answer")
    expect tab.is_visible("Leave without saving the customer's answers?")
    tab.click("Cancel")
    tab.click("Save the call")
    expect shop.repair(101, "Chain").answer is :no
  })
}

type Said = tick(Verdict) | type_limit | take_offered_limit | clear_limit
type Conversation = List<Said> where it.size <= 4
type WayOut = link | back | no_answer | left_message

fn enter(tab: BrowserTab, said: Said) {
  offer = css("form button.small")
  match said {
    :tick(verdict) => tab.click(css(".to-ask li:first-child .verdict-{verdict.name}"))
    :type_limit => tab.type("New limit", "120")
    :take_offered_limit => if tab.count(offer) == 1 { tab.click(offer) }
    :clear_limit => tab.type("New limit", "")
  }
}

fn shows_an_answer(tab: BrowserTab) -> Bool {
  tab.count(css("[aria-pressed=true]")) > 0 or tab.value("New limit") != ""
}

// If the caller is asked whether to leave, they answer with `agrees`.
fn try_to_leave(tab: BrowserTab, way: WayOut, agrees: Bool) {
  tab.set_allowed(:dialogs, agrees)
  match way {
    :link => tab.click("Calls")
    :back => tab.back()
    :no_answer => tab.click("No answer")
    :left_message => tab.click("Left a message")
  }

  if tab.count(css("dialog[open]")) > 0 {
    tab.click(if agrees { "Leave" } else { "Cancel" })
  }
}

test "whatever the customer has said is only dropped if the caller agrees, and then stays dropped" (
  conversation: Conversation,
  way: WayOut,
) with test_tabs {
  set_time_limit(2m)
  play(() => {
    shop = open_shop()
    _ = anns_ticket(shop)
    tab = shop.cleo.open_tab("/calls")
    tab.click("Call Ann about #101")
    for said in conversation { enter(tab, said) }
    if shows_an_answer(tab) {
      before = (tab.value("New limit"), tab.texts(css("[aria-pressed=true]")))
      try_to_leave(tab, way, false)
      expect tab.address() == "/calls/101"
      expect (tab.value("New limit"), tab.texts(css("[aria-pressed=true]"))) == before
    }

    try_to_leave(tab, way, shows_an_answer(tab))
    expect tab.address() == "/calls"
    tab.click("Ann's bicycle")
    tab.click("Record a call")
    expect not shows_an_answer(tab)
  })
}

test "an answer that was ticked before the words changed doesn't carry over to them"
    with test_tabs {
  label = "{each("Yes", "No", "Undecided")}: Rear wheel"
  play(() => {
    shop = open_shop()
    number = new_wheel_and_bell(shop)
    tab = shop.cleo.open_tab("/calls/{number}")
    tab.click(label)
    shop.reword(number, "Rear wheel", "Used wheel")
    expect becomes_true(
      5s,
      () => tab.is_visible("The words were “New wheel” when they answered. Ask again."),
    )
    expect tab.attribute(label, "aria-pressed") == "false" and tab.is_disabled("Save the call")

    // A new price doesn't hide the new words.
    shop.reprice(number, "Rear wheel", 120)
    both = "This was $150.00, and the words were “New wheel” when they answered. Ask again."
    expect becomes_true(5s, () => tab.is_visible(both))
    tab.click("Yes: Rear wheel")
    for _ in 0..2 { tab.click("Save the call") }
    expect shop.repair(number, "Rear wheel").answer == :yes(120, "Used wheel")
  })
}

// ## Ticks that can't be saved

fn notices(tab: BrowserTab) -> List<Text> { tab.texts(css(".dropped")) }

fn replace(shop: Shop, title: Str, price: Amount) {
  shop.remove(101, title)
  shop.find(101, [(title, price)])
  wait(2s)
}

test "a tick on a repair that's removed is named, and doesn't pass to its namesake" with test_tabs {
  label = each("Yes", "No", "Undecided")
  play(() => {
    shop = open_shop()
    shop.find(shop.check_in("Ann", 100), [("Wheel", 150), ("Fork", 300)])
    tab = shop.cleo.open_tab("/calls/101")
    tab.click("{label}: Wheel")
    replace(shop, "Wheel", 90)
    replace(shop, "Fork", 200)
    notice: Text =
      "The {label} for “Wheel” at $150.00 won't be saved, since that repair was removed."
    expect notices(tab) == [notice]
    tab.click("Change the answer to Wheel")
    expect tab.count(css("[aria-pressed=true]")) == 0

    tab.click("No: Wheel")
    tab.click("Save the call")
    expect shop.repair(101, "Wheel").answer is :not_asked and says_it_changed(tab)
    expect notices(tab) == [notice]
    tab.click("Save the call")
    expect shop.repair(101, "Wheel").answer is :no
    expect shop.set_progress(101, "Wheel", :started) fails e and e.kind is :invalid
    tab.click("Call Ann about #101")
    expect tab.is_visible("Yes: Fork") and notices(tab).is_empty()
  })
}

test "a caller is still asked before leaving a tick whose repair was removed" with test_tabs {
  play(() => {
    shop = open_shop()
    shop.find(shop.check_in("Ann", 100), [("Wheel", 150)])
    tab = shop.cleo.open_tab("/calls/101")
    tab.click("No: Wheel")
    shop.remove(101, "Wheel")
    expect becomes_true(5s, () => notices(tab).size == 1)
    tab.click("No answer")
    expect tab.is_visible("Leave without saving the customer's answers?")
  })
}

type Row = wheel | fork
type Turn = tick(Row, Verdict) | replace(Row)
type Turns = List<Turn> where it.size <= 4

table title_of(row: Row) -> Str {
  :wheel => "Wheel"
  :fork  => "Fork"
}

table label_of(verdict: Verdict) -> Str {
  :yes       => "Yes"
  :no        => "No"
  :undecided => "Undecided"
}

// Checks that every answer that the caller could tick was saved, or that the screen named it.
// `late` is ticked while the press is on its way, if its button lets it be.
fn try_ticks(turns: [Turn], button: Str, late: Row?) {
  shop = open_shop()
  shop.find(shop.check_in("Ann", 100), [("Wheel", 150), ("Fork", 300)])
  tab = shop.cleo.open_tab("/calls/101")
  var ticks = Map<Text, Verdict>(), named = List<Text>(), is_changed = false
  for turn in turns {
    match turn {
      :tick(row, verdict) => {
        tab.click("{label_of(verdict)}: {title_of(row)}")
        if ticks.swap_remove(title_of(row)) != verdict { ticks[title_of(row)] = verdict }
      }
      :replace(row) => {
        was = shop.repair(101, title_of(row))
        replace(shop, was.title, was.price + 10)
        is_changed = true
        verdict = ticks.swap_remove(was.title) else continue
        named.push("The {label_of(verdict)} for “{was.title}” at ${was.price}")
      }
    }
  }

  expect notices(tab).map(notice => Text(notice.cut_text(" won't").0)).sorted() == named.sorted()
  tab.type("Note", "Friday")
  if is_changed { tab.click(button) }
  tab.set_network(:late_request(1s))
  tab.click(button)
  if late is some(row) and not ticks.has(title_of(row)) and tab.is_enabled("No: {title_of(row)}") {
    tab.click("No: {title_of(row)}")
    ticks[title_of(row)] = :no
  }

  expect becomes_true(5s, () => tab.address() == "/calls")
  for repair in shop.ticket(101).worksheet.repairs {
    expect repair.answer == match ticks.get(repair.title) {
      none => :not_asked
      some(:yes) => :yes(repair.price, "")
      some(:no) => :no
      some(:undecided) => :undecided
    }
  }
}

test "every tick is saved, or else the caller is told that it won't be" (turns: Turns)
    with test_tabs {
  set_time_limit(2m)
  play(() => try_ticks(turns, "Save the call", none))
}

test "no tick is lost while the call is ending" with test_tabs {
  button = each("Save the call", "No answer", "Left a message")
  play(() => try_ticks([], button, :fork))
}
