// Work that an edit stops part-way, and putting it back together. races.tests has a stop that
// meets a hand-back, and words.tests one that new words cause.
import test_tabs { css }
import server/scenarios { becomes_true, kill, start, wait }
import ../share/money { Amount }
import ../share/repair { Repair, Terms }
import ../share/worksheet { standings }
import ./account { signed_in }
import ./board
import ./main { play }
import ./repairs
import ./shop { Shop, open_shop }

with scenarios

// Checks in a bicycle with a limit of $100, starts a repair at $60 and raises it to this price.
fn stop_at(shop: Shop, title: Str, price: Amount) -> Int {
  number = shop.check_in("Ann", 100)
  shop.find(number, [(title, 60)])
  shop.set_progress(number, title, :started)
  shop.reprice(number, title, price)
  number
}

test "a bicycle whose half-done repair was refused isn't ready, and isn't handed back" {
  play(() => {
    shop = open_shop()
    number = shop.check_in("Ann", 100)
    shop.find(number, [("Front brake", 60)])
    shop.set_progress(number, "Front brake", :started)
    shop.reprice(number, "Front brake", 140)
    shop.cleo.send(shop.call(number, [("Front brake", :no)]))
    expect shop.max.send(Server.board.workshop())[0].stage == :workable
    expect shop.hand_back(number) fails e and e.message.contains("“Front brake”")
  })
}

test "putting a repair back together answers nothing, and lets it be removed" {
  play(() => {
    shop = open_shop()
    number = stop_at(shop, "Chain", 120)
    chain = shop.repair(number, "Chain")
    expect chain.is_stopped_part_way
    shop.max.send(Server.repairs.add(number, Terms { title: "Tape", price: 90 }, chain.id))
    expect standings(shop.ticket(number).worksheet) == [:cleared, :over_limit]

    shop.max.send(shop.putting_back(number, "Chain"))
    expect shop.max.send(shop.putting_back(number, "Chain")) fails e
      and e.message == "“Chain” isn't stopped part-way."
    whole = shop.repair(number, "Chain")
    expect whole == Repair { ..chain, is_stopped_part_way: false }
    expect shop.cleo.send(Server.board.call_list())[0].card.to_ask == [copy whole]
    shop.remove(number, "Chain")
  })
}

test "a late Put back together isn't stopped by an answer, but doesn't take off a later mark" {
  play(() => {
    shop = open_shop()
    number = stop_at(shop, "Chain", 120)
    late = shop.putting_back(number, "Chain")
    shop.cleo.send(shop.call(number, [("Chain", each(:yes, :no, :undecided))]))
    signed_in("admin").send(late)

    shop.cleo.send(shop.call(number, [("Chain", :yes)]))
    shop.set_progress(number, "Chain", :started)
    shop.reprice(number, "Chain", 130)
    expect shop.max.send(late) fails e and e.code == "changed_elsewhere"
  })
}

test "a refused repair that was stopped keeps its bicycle in until it's put back together"
    with test_tabs {
  play(() => {
    shop = open_shop()
    number = stop_at(shop, "Front brake", 140)
    (bench, board) = (shop.max.open_tab("/tickets/{number}"), shop.max.open_tab("/workshop"))
    expect bench.is_visible("Stopped part-way")
    expect board.texts(css(".stage-stalled .job"))
      == ["Stopped part-way: Front brake", "1 repair needs an answer"]
    bench.click("More for Front brake")
    expect not bench.is_visible("Remove")
    bench.click("Edit")
    expect bench.attribute("Name", "readonly") is not none
    bench.click("Cancel")
    refusal =
      "“Front brake” was stopped part-way. A mechanic has to finish it or put it back together."
    expect shop.hand_back(number) fails e and e.message == refusal

    counter = shop.cleo.open_tab("/calls")
    expect counter.texts(css(".stalled h3")) == ["Ann"]
    counter.click("Call Ann about #101")
    expect counter.is_visible("Stopped part-way")
    counter.click("No: Front brake")
    counter.click("Save the call")
    expect counter.has_text(css(".empty"), "Nobody needs a call.")
    wait(5s)
    expect board.texts(css(".stage-workable .job"))
      == ["Stopped part-way: put “Front brake” back together"]
    counter.visit("/tickets/{number}")
    expect not counter.is_visible("Put back together: Front brake")
    expect shop.cleo.send(shop.putting_back(number, "Front brake")) fails e and e.kind is :forbidden
    counter.click("Hand back")
    expect counter.is_visible(refusal) and counter.is_disabled("Close the ticket")

    // The no came in while this screen was open, and doesn't stop the first press.
    bench.click("Put back together: Front brake")
    expect shop.repair(number, "Front brake").is_stopped_part_way
    bench.click("Yes, it is")
    expect not bench.is_visible("Stopped part-way")
    expect bench.texts(css(".history p"))[0] == "Put back together: “Front brake”"
    wait(5s)
    expect board.texts(css(".stage-ready .tag")) == ["#101"] and board.count(css(".job")) == 0
    counter.click("Cancel")
    counter.click("Hand back")
    counter.click("Close the ticket")
    expect counter.is_visible("Handed back, with a bill for $0.00")
  })
}

test "a mark outlasts a yes and a restart, and goes when the repair is started again"
    with test_tabs {
  play(() => {
    shop = open_shop()
    number = stop_at(shop, "Front brake", 140)
    shop.cleo.send(shop.call(number, [("Front brake", :yes)]))
    kill()
    start([])
    expect shop.hand_back(number) fails e and e.message.contains("“Front brake” was stopped")
    tab = shop.max.open_tab("/workshop")
    expect tab.texts(css(".stage-workable .job"))
      == ["Front brake", "Stopped part-way: Front brake"]

    tab.visit("/tickets/{number}")
    expect tab.is_visible("Stopped part-way")
    tab.click("Start Front brake")
    expect not tab.is_visible("Stopped part-way")
    tab.click("Finish Front brake")
    shop.hand_back(number)
    expect becomes_true(5s, () => tab.is_visible("Handed back, with a bill for $140.00"))
  })
}
