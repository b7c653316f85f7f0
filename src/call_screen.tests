// What the call screen shows of a call's outcome, and what it saves.
import test_tabs { css }
import server/scenarios { wait }
import ../share/worksheet { standings }
import ./main { play }
import ./shop { anns_ticket, open_shop, read_repairs, read_spending }

with scenarios, test_tabs

test "the caller sees what the answers come to, and then saves them" {
  play(() => {
    shop = open_shop()
    tab = shop.cleo.open_tab("/tickets/{anns_ticket(shop)}")
    tab.click("Record a call")
    expect tab.attribute("555-0142", "href") == "tel:5550142"
    expect tab.texts(css(".to-ask strong")) == ["Wheel", "Tape", "Bell"]
    tab.click("Yes: Wheel")
    tab.click("No: Tape")
    expect tab.texts(css(".outcome")) == [
      "Goes ahead at this price.",
      "Won't be done.",
      "Fits the limit, so it goes ahead unless they say no.",
    ]
    expect read_spending(tab) == [
      "$100.00 limit",
      "$55.00 left",
      "Cleared without a call $45.00",
      "Customer said yes $150.00",
      "Expected bill $195.00",
    ]
    expect shop.repair(101, "Wheel").answer is :not_asked

    tab.type("Note", "Wants it by Friday.")
    tab.set_network(each(:ok, :lost_reply(1)))
    tab.click("Save the call")
    wait(45s)
    tab.visit("/tickets/101")
    expect read_repairs(tab) == [
      "Chain, $40.00, Within the limit", "Wheel, $150.00, Customer said yes",
      "Tape, $70.00, Customer said no", "Bell, $5.00, Within the limit",
    ]
    expect tab.texts(css(".history p"))[..4] == [
      "Customer said yes to “Wheel” at $150.00",
      "Customer said no to “Tape” at $70.00",
      "Note: Wants it by Friday.",
      "Found “Bell”, $5.00",
    ]
  })
}

test "the caller is offered the limit that fits the rest, and a bad one is explained" {
  play(() => {
    shop = open_shop()
    tab = shop.cleo.open_tab("/calls/{anns_ticket(shop)}")
    tab.type("New limit", "lots")
    expect tab.is_visible("Enter a limit from 0 to 100,000, in digits.")
    expect tab.is_disabled("Save the call")

    tab.type("New limit", "")
    tab.click("No: Tape")
    tab.click("Raise it to $195.00 to fit the rest")
    tab.click("Save the call")
    sheet = shop.ticket(101).worksheet
    expect sheet.limit == 195 and standings(sheet) == [:cleared, :cleared, :declined, :cleared]
  })
}

test "a customer changes their mind about a cleared repair, and a held yes counts in the bill" {
  play(() => {
    shop = open_shop()
    tab = shop.cleo.open_tab("/calls/{anns_ticket(shop)}")
    tab.click("Change the answer to Chain")
    tab.click("No: Chain")
    tab.click("Undecided: Wheel")
    tab.click("Yes: Tape")
    tab.click("Yes: Bell")
    tab.click("Yes: Bell")
    expect read_spending(tab)[2..] == [
      "Cleared without a call $0.00",
      "Customer said yes $70.00",
      "Expected bill $70.00",
      "Still unanswered $155.00",
    ]
    tab.click("Save the call")
    expect standings(shop.ticket(101).worksheet) == [:declined, :undecided, :held, :queued]
    expect shop.max.open_tab("/calls/101").is_visible("Only counter staff can do that.")
  })
}

test "no badge contradicts a tick or a new limit, and each comes back if that's taken back" {
  play(() => {
    shop = open_shop()
    number = anns_ticket(shop)
    shop.cleo.send(shop.call(number, [("Tape", :no), ("Bell", :undecided)]))
    tab = shop.cleo.open_tab("/calls/{number}")
    saved: List<Text> = [
      "Over the limit",
      "Customer is undecided",
      "Within the limit",
      "Customer said no",
    ]
    expect tab.texts(css(".standing")) == saved
    for title in ["Chain", "Tape"] { tab.click("Change the answer to {title}") }
    ticks = ["Yes: Wheel", "Yes: Bell", "No: Chain", "Yes: Tape"]
    for tick in ticks { tab.click(tick) }
    expect tab.texts(css(".standing")).is_empty()

    // A limit that can't be read leaves the call with no outcome, but the ticks are still there.
    tab.type("New limit", "lots")
    expect tab.texts(css(".standing")).is_empty()
    for tick in ticks { tab.click(tick) }
    expect tab.texts(css(".standing")) == saved
    tab.type("New limit", "190")
    expect tab.texts(css(".standing")) == saved[1..]
  })
}

test "a missed call keeps its note, and its limit is neither saved nor offered again" {
  play(() => {
    shop = open_shop()
    tab = shop.cleo.open_tab("/calls/{anns_ticket(shop)}")
    tab.type("New limit", "500")
    tab.type("Note", "Try after five.")
    tab.click("Left a message")
    tab.click("Leave")
    tab.click("Call Ann about #101")
    expect tab.texts(css(".history p"))[..3]
      == ["Started a call", "Called, and left a message", "Note: Try after five."]
    expect tab.value("New limit") == "" and shop.ticket(101).worksheet.limit == 100
    expect tab.value("Note") == ""
  })
}
