// Saving a call on the server. call_screen.tests and ticks.tests have its screen, warnings.tests
// has what stops it, and races.tests has what happens at the same moment.
import server/scenarios
import ../share/worksheet { standings }
import ./main { play }
import ./shop { open_shop }

with scenarios

test "a call is recorded whole, by the counter alone" {
  play(() => {
    shop = open_shop()
    number = shop.check_in("Ann", 100)
    shop.find(number, [("Wheel", 150), ("Bell", 5), ("Tape", 120)])
    calling = shop.call(number, [("Wheel", :yes), ("Bell", :no)], limit: 120)
    expect shop.max.send(calling) fails e and e.message == "Only counter staff can do that."
    shop.cleo.send(calling)
    expect standings(shop.ticket(number).worksheet) == [:agreed, :declined, :cleared]
    expect shop.cleo.send(Server.history.of_ticket(number))[0].events
      == [:answered("Wheel", 150, :yes), :answered("Bell", 5, :no), :limit_changed(100, 120)]
    expect shop.cleo.send(shop.call(number, [])) fails e and e.kind is :invalid
  })
}

test "a call is saved once, even if the server crashes or its disk fails" {
  play(() => {
    shop = open_shop()
    number = shop.check_in("Ann", 100)
    shop.find(number, [("Wheel", 150)])
    calling = shop.call(number, [("Wheel", :yes)])
    same_call = shop.cleo.with_header("idempotency-key", "first-call")
    _ = simulate(() => same_call.post_call(calling))
    same_call.send(calling)
    expect shop.repair(number, "Wheel").answer == :yes(150, "")
    expect shop.cleo.send(Server.history.of_ticket(number)).size == 3
  })
}
