// The words that a yes was given to, and what other words do to it and to the work.
import test_tabs { BrowserTab, css }
import server/scenarios { becomes_true }
import ../share/repair { Terms }
import ./board
import ./main { play }
import ./repairs
import ./shop { new_wheel_and_bell, open_shop, read_repairs }

with scenarios

test "a yes to a new wheel doesn't let a mechanic fit a used one" {
  play(() => {
    shop = open_shop()
    number = new_wheel_and_bell(shop)
    shop.cleo.send(shop.call(number, [("Rear wheel", :yes)]))
    shop.reword(number, "Rear wheel", "Used wheel")
    expect shop.set_progress(number, "Rear wheel", :started) fails e
      and e.message == "That repair needs the customer's answer first."
  })
}

test "other words need a fresh yes, even at a lower price, and the caller sees both"
    with test_tabs {
  play(() => {
    shop = open_shop()
    number = new_wheel_and_bell(shop)
    shop.cleo.send(shop.call(number, [("Rear wheel", :yes)]))
    bench = shop.max.open_tab("/tickets/{number}")
    expect read_repairs(bench)[1] == "Bell, $5.00, Within the limit"
    bench.click("More for Rear wheel")
    bench.click("Edit")
    expect bench.is_visible(
      "The words were “New wheel” when the customer said yes. Any others need another call."
    )
    bench.type("New price", "120")
    bench.type("Note for the call", "Used wheel")
    bench.click("Save")
    expect read_repairs(bench) == [
      "Rear wheel, $120.00, Yes was for other words",
      "Bell, $5.00, Behind an unanswered repair",
    ]
    expect not bench.is_visible("Stopped part-way")
    for title in ["Rear wheel", "Bell"] {
      expect shop.set_progress(number, title, :started) fails e and e.kind is :invalid
    }

    counter = shop.cleo.open_tab("/calls")
    expect counter.texts(css(".stalled dt")) == ["Rear wheel (new words)", "Bell", "Together"]
    counter.click("Call Ann about #101")
    expect counter.texts(css(".wording"))
      == ["Words of the earlier yes: “New wheel”", "Words now: “Used wheel”"]
    counter.click("Yes: Rear wheel")
    counter.click("Save the call")
    for title in ["Rear wheel", "Bell"] { shop.set_progress(number, title, :done) }
    shop.hand_back(number)
    expect becomes_true(5s, () => bench.is_visible("Handed back, with a bill for $125.00"))
  })
}

fn reword_by_form(tab: BrowserTab, title: Str, words: Str) {
  tab.click("More for {title}")
  tab.click("Edit")
  tab.type("Note for the call", words)
  tab.click("Save")
}

test "work with no yes carries on under new words, and Mark as not started leaves no mark"
    with test_tabs {
  play(() => {
    shop = open_shop()
    number = shop.check_in("Ann", 100)
    shop.max.send(
      Server.repairs.add(number, Terms { title: "Chain", price: 40, note: "Worn" }, none)
    )
    tab = shop.max.open_tab("/tickets/{number}")
    tab.click("Start Chain")
    tab.click("More for Chain")
    tab.click("Edit")
    expect tab.count(css(".wording")) == 0
    tab.type("New price", "90")
    tab.type("Note for the call", "Worn and rusty")
    tab.click("Save")
    expect tab.is_visible("In progress") and shop.cleo.send(Server.board.call_list()).is_empty()
    expect tab.texts(css(".history p"))[..3] == [
      "Changed the words for “Chain” from “Worn” to “Worn and rusty”",
      "Repriced “Chain” from $40.00 to $90.00",
      "Started “Chain”",
    ]

    tab.click("More for Chain")
    tab.click("Mark as not started")
    expect not tab.is_visible("Stopped part-way")
    shop.hand_back(number)
    expect becomes_true(5s, () => tab.is_visible("Handed back, with a bill for $0.00"))
  })
}

test "other words stop work on a yes, which the old words restore until it's finished"
    with test_tabs {
  play(() => {
    shop = open_shop()
    number = shop.check_in("Ann", 100)
    shop.max.send(
      Server.repairs.add(number, Terms { title: "Rear wheel", price: 150, note: "New wheel" }, none)
    )
    shop.cleo.send(shop.call(number, [("Rear wheel", :yes)]))
    tab = shop.max.open_tab("/tickets/{number}")
    tab.click("Start Rear wheel")
    tab.click("More for Rear wheel")
    tab.click("Edit")
    expect tab.has_text(css("dialog"), "Any others stop the work, and need another call.")
    tab.type("Note for the call", "Used wheel")
    tab.click("Save")
    expect tab.is_visible("Stopped part-way") and not tab.is_visible("Start Rear wheel")
    expect shop.cleo.send(Server.board.call_list()).size == 1

    reword_by_form(tab, "Rear wheel", "New wheel")
    expect tab.is_visible("Stopped part-way")
      and shop.cleo.send(Server.board.call_list()).is_empty()
    tab.click("Start Rear wheel")
    expect not tab.is_visible("Stopped part-way")
    tab.click("Finish Rear wheel")

    reword_by_form(tab, "Rear wheel", "Used wheel")
    expect tab.has_text(css("dialog"), "It's finished, so they can't change.")
    expect tab.is_visible("A finished repair keeps the words that the customer said yes to.")
    tab.type("Note for the call", "New wheel")
    tab.type("New price", "140")
    tab.click("Save")
    expect read_repairs(tab) == ["Rear wheel, $140.00, Customer said yes"]
      and tab.is_visible("Done")
  })
}
