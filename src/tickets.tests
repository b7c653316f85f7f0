import test_tabs { css }
import server/scenarios { anonymous, wait }
import ./main { play }
import ./shop { intake_for, open_shop }

with scenarios

test "the counter checks a bicycle in, once, whatever the network does" with test_tabs {
  play(() => {
    shop = open_shop()
    tab = shop.cleo.open_tab("/")
    tab.click("Check in")
    tab.type("Customer", "Ann Lee")
    tab.type("Phone", "555-0142")
    tab.type("Bicycle", "Green tourer")
    tab.type("What it came in for", "It squeaks.")
    tab.type("Spending limit", "120.5")
    tab.set_network(each(:ok, :lost_reply(1)))
    tab.click("Create the ticket")
    wait(45s)
    expect tab.address() == "/tickets/101" and tab.texts(css("h1")) == ["Green tourer #101"]
    expect tab.is_visible("Ann Lee") and tab.is_visible("555-0142")
    expect tab.is_visible("Came in for: It squeaks.")
    expect shop.ticket(101).worksheet.limit == 120.50
    expect shop.check_in("Bo", 50) == 102
  })
}

test "a slip at check-in is explained, and what was typed stays" with test_tabs {
  play(() => {
    tab = open_shop().cleo.open_tab("/check-in")
    tab.type("Customer", "Ann Lee")
    tab.type("Phone", "later")
    tab.type("Bicycle", "Green tourer")
    tab.type("Spending limit", "-5")
    tab.click("Create the ticket")
    expect tab.is_visible("Enter a phone number.")
    expect tab.is_visible("Enter an amount from 0 to 100,000.")
    expect tab.value("Customer") == "Ann Lee"
  })
}

test "a correction is saved, but not over someone else's" with test_tabs {
  play(() => {
    shop = open_shop()
    number = shop.check_in("Ann", 100)
    tab = shop.cleo.open_tab("/tickets/{number}")
    tab.click("Edit details")
    tab.type("Phone", "555-0199")
    tab.click("Save")
    expect tab.is_visible("555-0199")
    expect tab.texts(css(".history p"))
      == ["Edited the details", "Checked in with a limit of $100.00"]
    expect tab.texts(css(".history small")) == ["Cleo, now", "Cleo, now"]

    late = Server.tickets.correct(number, Edit.of(intake_for("Ann"), intake_for("Anne")))
    expect shop.cleo.send(late) fails e and e.code == "changed_elsewhere"
  })
}

test "a mechanic reads a ticket without its phone number, and can't do the counter's jobs"
    with test_tabs {
  play(() => {
    shop = open_shop()
    number = shop.check_in("Ann", 100)
    tab = shop.max.open_tab("/tickets/{number}")
    expect tab.is_visible("Ann") and not tab.received_text().contains("555-0142")
    expect not tab.is_visible("Edit details") and not tab.is_visible("Check in")

    correcting = Server.tickets.correct(number, Edit.of(intake_for("Ann"), intake_for("Anne")))
    expect shop.max.send(correcting) fails e and e.message == "Only counter staff can do that."
    expect shop.max.send(Server.tickets.check_in(intake_for("Bo"), 9)) fails e
      and e.kind is :forbidden
    expect anonymous().send(Server.tickets.one(number)) fails e and e.kind is :signed_out
    expect shop.max.send(Server.tickets.one(7)) fails e and e.message == "There's no ticket #7."
  })
}
