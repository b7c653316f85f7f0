import tasks
import server/scenarios
import ../share/worksheet { standings }
import ./main { play }
import ./people { invited }
import ./shop { open_shop }
import ./repairs

with scenarios

test "a call is recorded whole, by the counter alone" {
  play(() => {
    shop = open_shop()
    number = shop.check_in("Ann", 100)
    shop.find(number, [("Wheel", 150), ("Bell", 5), ("Tape", 120)])
    calling = shop.call(number, [("Wheel", :yes), ("Bell", :no)], limit: 120)
    expect shop.max.send(calling) fails e and e.message == "Only counter staff can do that."
    shop.cleo.send(calling)
    expect standings(shop.ticket(number).worksheet) == [:agreed, :declined, :cleared]
    expect shop.cleo.send(Server.history.of_ticket(number))[0].events
      == [:answered("Wheel", 150, :yes), :answered("Bell", 5, :no), :limit_changed(100, 120)]
    expect shop.cleo.send(shop.call(number, [])) fails e and e.kind is :invalid
  })
}

test "a repair that's found during a call stops it, but getting on with the work doesn't" {
  play(() => {
    shop = open_shop()
    number = shop.check_in("Ann", 100)
    shop.find(number, [("Chain", 40), ("Wheel", 150)])
    missed_one = shop.call(number, [("Wheel", :yes)])
    shop.find(number, [("Fork", 200)])
    expect shop.cleo.send(missed_one) fails e and e.message.contains("changed during your call")

    calling = shop.call(number, [("Wheel", :yes), ("Fork", :no)])
    shop.set_progress(number, "Chain", :done)
    shop.cleo.send(calling)
    expect standings(shop.ticket(number).worksheet) == [:cleared, :agreed, :declined]
  })
}

test "of two callers who record opposite answers at once, one is saved and one is told" {
  play(() => {
    simulate(only: [], () => {
      shop = open_shop()
      number = shop.check_in("Ann", 100)
      shop.find(number, [("Wheel", 150)])
      callers = [copy shop.cleo, invited("Cal", :counter).0]
      answers = [shop.call(number, [("Wheel", :yes)]), shop.call(number, [("Wheel", :no)])]
      is_saved = tasks.map_index(2, i => callers[i].post_call(answers[i]).status() == 200)
      expect is_saved[0] != is_saved[1]
      expect shop.repair(number, "Wheel").answer == (if is_saved[0] { :yes(150) } else { :no })
    })
  })
}

test "a no that races a start is either obeyed or refused" {
  play(() => {
    simulate(only: [], () => {
      shop = open_shop()
      number = shop.check_in("Ann", 100)
      shop.find(number, [("Chain", 40)])
      chain = Seen.of(shop.repair(number, "Chain"))
      people = [copy shop.cleo, copy shop.max]
      requests = [
        shop.call(number, [("Chain", :no)]),
        Server.repairs.set_progress(number, chain, :started),
      ]
      statuses = tasks.map_index(2, i => people[i].post_call(requests[i]).status())
      expect statuses.count(status => status == 200) == 1 and statuses.all(status => status < 500)
      expect shop.repair(number, "Chain").has_begun() == (statuses[1] == 200)
    })
  })
}

test "a call is saved once, even if the server crashes or its disk fails" {
  play(() => {
    shop = open_shop()
    number = shop.check_in("Ann", 100)
    shop.find(number, [("Wheel", 150)])
    calling = shop.call(number, [("Wheel", :yes)])
    same_call = shop.cleo.with_header("idempotency-key", "first-call")
    _ = simulate(() => same_call.post_call(calling))
    same_call.send(calling)
    expect shop.repair(number, "Wheel").answer == :yes(150)
    expect shop.cleo.send(Server.history.of_ticket(number)).size == 3
  })
}
