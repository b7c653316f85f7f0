// The example in README.md, step by step. Change the two together.
import test_tabs { css, open_tab }
import server/scenarios
import ./account { sign_in_by_form }
import ./main { play }
import ./shop { add_by_form, read_repairs, read_spending }

test "the README's bicycle goes from check-in through a call to its bill"
    with scenarios, test_tabs {
  play(() => {
    tab = open_tab("/")
    sign_in_by_form(tab, "admin", "a-password")

    tab.click("Check in")
    tab.type("Customer", "Ann Lee")
    tab.type("Phone", "555-0142")
    tab.type("Bicycle", "Green tourer")
    tab.type("Spending limit", "100")
    tab.click("Create the ticket")
    expect tab.texts(css("h1")) == ["Green tourer #101"]

    add_by_form(tab, "Brake pads", "30")
    add_by_form(tab, "Rear wheel", "150")
    add_by_form(tab, "Bell", "10")
    expect read_repairs(tab) == [
      "Brake pads, $30.00, Within the limit",
      "Rear wheel, $150.00, Over the limit",
      "Bell, $10.00, Behind an unanswered repair",
    ]
    expect read_spending(tab)[4..] == ["Expected bill $30.00", "Still unanswered $160.00"]

    tab.click("Calls")
    expect tab.texts(css(".working h3")) == ["Ann Lee"] and tab.has_text(css("h2"), "Call next")
    tab.click("Call Ann Lee about #101")
    tab.click("Yes: Rear wheel")
    expect read_spending(tab)[2..]
      == ["Cleared without a call $40.00", "Customer said yes $150.00", "Expected bill $190.00"]
    tab.click("Save the call")
    expect tab.has_text(css(".empty"), "Nobody needs a call.")

    tab.click("Workshop")
    tab.click(css(".bicycle"))
    for title in ["Brake pads", "Rear wheel", "Bell"] {
      tab.click("Start {title}")
      tab.click("Finish {title}")
    }

    tab.click("Hand back")
    tab.click("Close the ticket")
    expect tab.has_text(css(".card h2"), "Receipt")
    expect tab.texts(css(".bill dd")) == ["$30.00", "$150.00", "$10.00", "$190.00"]
  })
}
