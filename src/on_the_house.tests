// Putting a repair on the house, from the mechanic's button to the receipt. races.tests has
// it being done by several people at once.
import test_tabs { BrowserTab, css }
import server/scenarios { becomes_true, kill, start, wait }
import ../share/repair { Repair }
import ../share/totals
import ../share/worksheet { standings }
import ./account { signed_in }
import ./board
import ./main { play }
import ./people { invited }
import ./repairs
import ./shop { Shop, add_by_form, open_shop, read_rows, read_spending }

with scenarios

fn is_waiting(shop: Shop, number: Int) -> Bool {
  shop.cleo.send(Server.board.call_list()).any(callback => callback.card.number == number)
}

test "a finished repair that's put on the house frees the limit, and is $0 for good" {
  play(() => {
    shop = open_shop()
    number = shop.check_in("Ann", 50)
    shop.find(number, [("Chain", 40)])
    shop.set_progress(number, "Chain", :done)
    shop.find(number, [("Tube", 18)])
    expect standings(shop.ticket(number).worksheet) == [:cleared, :over_limit]
    signed_in("admin").send(shop.giving(number, "Chain"))
    if each(false, true) {
      kill()
      start([])
    }

    sheet = shop.ticket(number).worksheet
    expect sheet.repairs.map(it => (it.price, it.waived_price, it.progress))
      == [(0, some(40), :done), (18, none, :not_started)]
    expect standings(sheet) == [:cleared, :cleared] and not is_waiting(shop, number)
    expect sheet.limit - totals.of(sheet).cleared == 32

    refusal = "That repair is on the house, so its price can't change."
    expect shop.reprice(number, "Chain", 1) fails e and e.message == refusal
    shop.set_progress(number, "Chain", :started)
    expect shop.reprice(number, "Chain", 1) fails e and e.message == refusal
    shop.reword(number, "Chain", "It was rusty.")
    expect shop.repair(number, "Chain")
      == Repair { ..sheet.repairs[0], note: "It was rusty.", progress: :started }
  })
}

test "On the house is refused to the counter, out of date, at $0 and after a hand-back" {
  play(() => {
    shop = open_shop()
    number = shop.check_in("Ann", 50)
    shop.find(number, [("Cable", 8), ("Air", 0), ("Bell", 10)])
    at_eight = shop.giving(number, "Cable")
    expect shop.cleo.send(at_eight) fails e and e.message == "Only a mechanic can do that."
    shop.reprice(number, "Cable", 12)
    expect shop.max.send(at_eight) fails e and e.code == "changed_elsewhere"

    at_twelve = shop.giving(number, "Cable")
    shop.max.send(at_twelve)
    expect shop.max.send(at_twelve) fails e and e.code == "changed_elsewhere"
    for title in ["Cable", "Air"] {
      expect shop.give(number, title) fails e and e.message == "“{title}” already costs nothing."
    }

    shop.hand_back(number)
    expect shop.give(number, "Bell") fails e and e.message == "That bicycle has been handed back."
    expect shop.ticket(number).worksheet.repairs.map(it => it.waived_price)
      == [some(12), none, none]
  })
}

test "a repair on the house doesn't jump an unanswered one, but needs no answer of its own" {
  play(() => {
    shop = open_shop()
    number = shop.check_in("Ann", 0)
    shop.find(number, [("Wheel", 150), ("Cable", 8)])
    shop.give(number, "Cable")
    expect shop.set_progress(number, "Cable", :started) fails e
      and e.message == "A more important repair needs the customer's answer first."

    if each(false, true) {
      (cable, wheel) = (shop.repair(number, "Cable"), shop.repair(number, "Wheel"))
      shop.max.send(Server.repairs.move(number, cable.id, wheel.id))
    } else {
      shop.cleo.send(shop.call(number, [("Wheel", :no)]))
      expect not is_waiting(shop, number)
    }

    shop.set_progress(number, "Cable", :started)
  })
}

// ## Through the page

fn ask_to_give(tab: BrowserTab, title: Str) {
  tab.click("More for {title}")
  tab.click("On the house")
}

test "a cable that's put on the house needs no call, and can be started at once" with test_tabs {
  play(() => {
    shop = open_shop()
    number = shop.check_in("Ann", 50)
    tab = shop.max.open_tab("/tickets/{number}")
    add_by_form(tab, "Brake pads", "45")
    add_by_form(tab, "Cable", "8")
    counter = shop.cleo.open_tab("/calls")
    expect counter.texts(css(".questions dt")) == ["Cable"]

    ask_to_give(tab, "Cable")
    tab.click("Put it on the house")
    expect becomes_true(5s, () => counter.count(css(".callback")) == 0)
    expect read_spending(tab).has("Expected bill $45.00")
    expect tab.texts(css(".history p"))[0] == "Put “Cable” on the house, waiving $8.00"
    expect tab.texts(css(".history small"))[0].starts_with("Max, ")
    tab.click("Start Cable")
    expect tab.is_visible("In progress")

    expect_the_cable_on_the_house(tab)
    for address in ["/tickets/{number}", "/calls/{number}"] {
      counter.visit(address)
      expect_the_cable_on_the_house(counter)
    }
  })
}

fn expect_the_cable_on_the_house(tab: BrowserTab) {
  expect tab.texts(css(".repair .price")) == ["$45.00", "$8.00 $0.00"]
  expect tab.texts(css(".repair s")) == ["$8.00"]
  expect tab.texts(css(".repair:has(.on-the-house) strong")) == ["Cable"]
  expect tab.texts(css(".on-the-house")) == ["On the house"]
}

test "On the house asks first, and only gives away the price that the mechanic saw" with test_tabs {
  play(() => {
    shop = open_shop()
    number = shop.check_in("Ann", 50)
    shop.find(number, [("Cable", 8)])
    counter = shop.cleo.open_tab("/tickets/{number}")
    expect not counter.is_visible("More for Cable") and not counter.is_visible("On the house")

    (tab, before) = (invited("Mia").0.open_tab("/tickets/{number}"), shop.ticket(number))
    ask_to_give(tab, "Cable")
    tab.click("Cancel")
    expect shop.ticket(number) == before

    // The page refuses if the new price has reached it by then, and otherwise the server does.
    ask_to_give(tab, "Cable")
    expect tab.has_text(css("dialog"), "from $8.00 to $0.00. This can't be taken back.")
    shop.reprice(number, "Cable", 12)
    wait(each(0s, 1m))
    tab.click("Put it on the house")
    expect tab.screen().contains("because this has changed since you")
    wait(5s)
    expect tab.texts(css(".repair .price")) == ["$12.00"]

    ask_to_give(tab, "Cable")
    tab.click("Put it on the house")
    expect tab.texts(css(".repair s")) == ["$12.00"]
    tab.click("More for Cable")
    expect tab.texts(css("[role=menuitem]")) == ["Edit", "Remove"]
    tab.click("Edit")
    expect tab.attribute("New price", "readonly") is not none
    expect tab.is_visible("It's on the house, so the price can't change.")
    tab.type("Note for the call", "It was frayed.")
    tab.click("Save")
    expect tab.is_visible("It was frayed.") and tab.texts(css(".repair .price")) == ["$12.00 $0.00"]
  })
}

// ## The receipt

fn read_bill(tab: BrowserTab) -> List<Text> {
  read_rows(tab, [".bill dt", ".bill dd"], ", ") + tab.texts(css(".bill ~ :is(.given, .not-done)"))
}

test "the receipt shows what the customer was given, and adds it up under the total"
    with test_tabs {
  play(() => {
    shop = open_shop()
    number = shop.check_in("Ann", 50)
    shop.find(number, [("Brake pads", 45), ("Cable", 8)])
    shop.give(number, "Cable")
    for title in ["Brake pads", "Cable"] { shop.set_progress(number, title, :done) }
    shop.hand_back(number)
    tab = shop.cleo.open_tab("/tickets/{number}")
    expect read_bill(tab) == [
      "Brake pads Within the $50.00 limit, $45.00",
      "Cable On the house, $8.00 $0.00",
      "Total, $45.00",
      "On the house: $8.00",
    ]
    expect tab.texts(css(".bill s")) == ["$8.00"]
  })
}

test "a booked job that was stopped keeps its label and its mark on the house" with test_tabs {
  play(() => {
    shop = open_shop()
    number = shop.check_in("Ann", 0, booked: [("Tune-up", 90)])
    shop.set_progress(number, "Tune-up", :started)
    shop.reprice(number, "Tune-up", 95)
    shop.give(number, "Tune-up")
    expect shop.cleo.send(Server.board.call_list()).is_empty()
    tab = shop.max.open_tab("/tickets/{number}")
    expect tab.texts(css(".repair .badge"))
      == ["Booked", "On the house", "Customer said yes", "Stopped part-way"]
    expect tab.texts(css(".repair s")) == ["$95.00"]
    tab.click("Start Tune-up")
    tab.click("Finish Tune-up")

    shop.find(number, [("Valve cap", 2)])
    shop.give(number, "Valve cap")
    shop.set_progress(number, "Valve cap", :done)
    shop.hand_back(number)
    tab.reload()
    expect read_bill(tab) == [
      "Tune-up Booked On the house Customer said yes to $90.00, $95.00 $0.00",
      "Valve cap On the house, $2.00 $0.00",
      "Total, $0.00",
      "On the house: $97.00",
    ]
  })
}

test "a no stands on the house, and the receipt doesn't count that repair as given" with test_tabs {
  play(() => {
    shop = open_shop()
    number = shop.check_in("Ann", 0)
    shop.find(number, [("Bell", 10)])
    shop.cleo.send(shop.call(number, [("Bell", :no)]))
    shop.give(number, "Bell")
    expect shop.set_progress(number, "Bell", :started) fails e
      and e.message == "The customer said no to that repair."
    expect shop.column(number) == :ready
    shop.hand_back(number)
    expect read_bill(shop.cleo.open_tab("/tickets/{number}"))
      == ["Total, $0.00", "Not done, and not billed: Bell On the house $10.00 $0.00"]
  })
}

test "a price that was edited to $0 isn't on the house" with test_tabs {
  play(() => {
    shop = open_shop()
    number = shop.check_in("Ann", 50)
    shop.find(number, [("Cable", 8)])
    shop.reprice(number, "Cable", 0)
    shop.set_progress(number, "Cable", :done)
    tab = shop.cleo.open_tab("/tickets/{number}")
    expect tab.texts(css(".repair .badge")) == ["Within the limit", "Done"]
    shop.hand_back(number)
    tab.reload()
    expect read_bill(tab) == ["Cable Within the $50.00 limit, $0.00", "Total, $0.00"]
  })
}
