import test_tabs { css }
import server/scenarios { anonymous, wait }
import ./board
import ./main { play }
import ./repairs
import ./shop { intake_for, open_shop }

with scenarios

test "the counter checks a bicycle in, once, whatever the network does" with test_tabs {
  play(() => {
    shop = open_shop()
    tab = shop.cleo.open_tab("/")
    tab.click("Check in")
    tab.type("Customer", "Ann Lee")
    tab.type("Phone", "555-0142")
    tab.type("Bicycle", "Green tourer")
    tab.type("What it came in for", "It squeaks.")
    tab.type("Spending limit", "120.5")
    tab.set_network(each(:ok, :lost_reply(1)))
    tab.click("Create the ticket")
    wait(45s)
    expect tab.address() == "/tickets/101" and tab.texts(css("h1")) == ["Green tourer #101"]
    expect tab.is_visible("Ann Lee") and tab.is_visible("555-0142")
    expect tab.is_visible("Came in for: It squeaks.")
    expect shop.ticket(101).worksheet.limit == 120.50
    expect shop.check_in("Bo", 50) == 102
  })
}

test "a slip at check-in is explained, and what was typed stays" with test_tabs {
  play(() => {
    tab = open_shop().cleo.open_tab("/check-in")
    tab.type("Customer", "Ann Lee")
    tab.type("Phone", "later")
    tab.type("Bicycle", "Green tourer")
    tab.type("Spending limit", "-5")
    tab.click("Create the ticket")
    expect tab.is_visible("Enter a phone number.")
    expect tab.is_visible("Enter an amount from 0 to 100,000.")
    expect tab.value("Customer") == "Ann Lee"
  })
}

test "a correction is saved, but not over someone else's" with test_tabs {
  play(() => {
    shop = open_shop()
    number = shop.check_in("Ann", 100)
    tab = shop.cleo.open_tab("/tickets/{number}")
    tab.click("Edit details")
    tab.type("Phone", "555-0199")
    tab.click("Save")
    expect tab.is_visible("555-0199")
    expect tab.texts(css(".history p"))
      == ["Edited the details", "Checked in with a limit of $100.00"]
    expect tab.texts(css(".history small")) == ["Cleo, now", "Cleo, now"]

    late = Server.tickets.correct(number, Edit.of(intake_for("Ann"), intake_for("Anne")))
    expect shop.cleo.send(late) fails e and e.code == "changed_elsewhere"
  })
}

test "a mechanic reads a ticket without its phone number, and can't do the counter's jobs"
    with test_tabs {
  play(() => {
    shop = open_shop()
    number = shop.check_in("Ann", 100)
    tab = shop.max.open_tab("/tickets/{number}")
    expect tab.is_visible("Ann") and not tab.received_text().contains("555-0142")
    expect not tab.is_visible("Edit details") and not tab.is_visible("Check in")

    correcting = Server.tickets.correct(number, Edit.of(intake_for("Ann"), intake_for("Anne")))
    expect shop.max.send(correcting) fails e and e.message == "Only counter staff can do that."
    expect shop.max.send(Server.tickets.check_in(intake_for("Bo"), 9)) fails e
      and e.kind is :forbidden
    expect anonymous().send(Server.tickets.one(number)) fails e and e.kind is :signed_out
    expect shop.max.send(Server.tickets.one(7)) fails e and e.message == "There's no ticket #7."
  })
}

// ## Handing back

test "a customer is billed for the finished repairs, at their final prices" with test_tabs {
  play(() => {
    shop = open_shop()
    number = shop.check_in("Ann", 100)
    shop.find(number, [("Chain", 40), ("Wheel", 150), ("Tape", 20), ("Bell", 5), ("Fork", 300)])
    shop.cleo.send(shop.call(number, [("Wheel", :yes), ("Tape", :no)]))
    shop.reprice(number, "Wheel", 140.50)
    for title in ["Chain", "Wheel"] { shop.set_progress(number, title, :done) }

    tab = shop.cleo.open_tab("/tickets/{number}")
    tab.click("Hand back")
    expect tab.texts(css(".bill dd")) == ["$40.00", "$140.50", "$180.50"]
    tab.click("Close the ticket")
    expect tab.texts(css(".bill dd")) == ["$40.00", "$140.50", "$180.50"]
    expect tab.texts(css(".bill small"))
      == ["Within the $100.00 limit", "Customer said yes to $150.00"]
    expect tab.is_visible("Not done, and not billed: Tape, Bell, Fork")
    expect tab.is_visible("Handed back, with a bill for $180.50")
      and not tab.is_visible("Hand back")
    expect shop.cleo.send(Server.board.call_list()).is_empty()
    expect shop.max.send(Server.board.workshop()).is_empty()
  })
}

test "a bicycle isn't handed back during a repair, on an old bill, or by a mechanic" {
  play(() => {
    shop = open_shop()
    number = shop.check_in("Ann", 100)
    shop.find(number, [("Chain", 40)])
    for_nothing = Server.tickets.hand_back(number, Seen.of(shop.ticket(number).worksheet))
    expect shop.max.send(for_nothing) fails e and e.kind is :forbidden
    shop.set_progress(number, "Chain", :started)
    expect shop.hand_back(number) fails e and e.message == "A mechanic is still working on “Chain”."
    shop.set_progress(number, "Chain", :done)
    expect shop.cleo.send(for_nothing) fails e and e.message.contains("Check the bill again.")
  })
}

test "the counter is warned of a bicycle that isn't looked over, and can still hand it back"
    with test_tabs {
  play(() => {
    shop = open_shop()
    number = shop.check_in("Ann", 100)
    shop.find(number, [("Chain", 40)])
    tab = shop.cleo.open_tab("/tickets/{number}")
    tab.click("Hand back")
    expect tab.count(css("dialog .alert")) == 0

    // The first press after that removal is stopped, so that the warning gets read.
    shop.remove(number, "Chain")
    wait(5s)
    expect tab.has_text(css("dialog .alert"), "This bicycle hasn't been looked over yet")
    tab.click("Close the ticket")
    expect shop.ticket(number).handed_back is none
    tab.click("Close the ticket")
    expect tab.is_visible("Handed back, with a bill for $0.00")
  })
}

test "nothing can be changed once a bicycle is handed back" {
  play(() => {
    shop = open_shop()
    number = shop.check_in("Ann", 100)
    shop.find(number, [("Chain", 40)])
    shop.hand_back(number)
    gone = "That bicycle has been handed back."
    expect shop.find(number, [("Bell", 5)]) fails e and e.message == gone
    expect shop.set_progress(number, "Chain", :done) fails e and e.message == gone
    expect shop.cleo.send(shop.call(number, [], limit: 500)) fails e and e.message == gone
    expect shop.max.send(Server.repairs.find_nothing_else(number)) fails e and e.message == gone
    expect shop.hand_back(number) fails e and e.message == gone
  })
}
