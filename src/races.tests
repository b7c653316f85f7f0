// Requests about one ticket that reach the server at once, in each order that the simulation finds.
import calls { Seen }
import tasks
import server/scenarios
import ../share/repair { Answer, Repair, Terms }
import ../share/worksheet { standings }
import ./account { signed_in }
import ./board
import ./main { play }
import ./people { invited }
import ./repairs
import ./shop { new_wheel_and_bell, open_shop }
import ./tickets

with scenarios

test "of two callers who record opposite answers at once, one is saved and one is told" {
  play(() => {
    shop = open_shop()
    number = shop.check_in("Ann", 100)
    shop.find(number, [("Wheel", 150)])
    callers = [copy shop.cleo, invited("Cal", :counter).0]
    answers = [shop.call(number, [("Wheel", :yes)]), shop.call(number, [("Wheel", :no)])]
    simulate(only: [], () => {
      is_saved = tasks.map_index(2, i => callers[i].post_call(answers[i]).status() == 200)
      expect is_saved[0] != is_saved[1]
      expect shop.repair(number, "Wheel").answer == (if is_saved[0] { :yes(150, "") } else { :no })
    })
  })
}

test "a no that races a start is either obeyed or refused" {
  play(() => {
    shop = open_shop()
    number = shop.check_in("Ann", 100)
    shop.find(number, [("Chain", 40)])
    chain = Seen.of(shop.repair(number, "Chain"))
    people = [copy shop.cleo, copy shop.max]
    requests = [
      shop.call(number, [("Chain", :no)]),
      Server.repairs.set_progress(number, chain, :started),
    ]
    simulate(only: [], () => {
      statuses = tasks.map_index(2, i => people[i].post_call(requests[i]).status())
      expect statuses.count(status => status == 200) == 1 and statuses.all(status => status < 500)
      expect shop.repair(number, "Chain").has_begun() == (statuses[1] == 200)
    })
  })
}

test "a yes that races an increase never covers the higher price" {
  play(() => {
    shop = open_shop()
    number = shop.check_in("Ann", 100)
    shop.find(number, [("Wheel", 150)])
    calling = shop.call(number, [("Wheel", :yes)])
    raising = shop.revising(number, "Wheel", price: 180)
    statuses = simulate(only: [], () => {
      tasks.map_index(2, i => {
        if i == 0 {
          shop.cleo.post_call(calling).status()
        } else {
          shop.max.post_call(raising).status()
        }
      })
    })

    expect statuses[0] is 200 | 400 and statuses[1] == 200
    expect shop.repair(number, "Wheel").answer
      == (if statuses[0] == 200 { :yes(150, "") } else { :not_asked })
    expect shop.cleo.send(Server.board.call_list())[0].card.to_ask[0].price == 180
  })
}

test "a yes that races a change of words never covers the new ones" {
  play(() => {
    shop = open_shop()
    number = new_wheel_and_bell(shop)
    calling = shop.call(number, [("Rear wheel", :yes)])
    is_saved = simulate(only: [], () => {
      tasks.map_index(2, i => {
        if i == 0 { return shop.cleo.post_call(calling).status() == 200 }
        shop.reword(number, "Rear wheel", "Used wheel")
        true
      })
    })

    expect standings(shop.ticket(number).worksheet)
      == [if is_saved[0] { :reworded } else { :over_limit }, :queued]
  })
}

test "of a start, a lower limit and a hand-back at once, just one is saved" {
  play(() => {
    shop = open_shop()
    number = shop.check_in("Ann", 100)
    shop.find(number, [("Chain", 60)])
    people = [copy shop.max, copy shop.cleo, copy shop.cleo]
    requests = [
      Server.repairs.set_progress(number, Seen.of(shop.repair(number, "Chain")), :started),
      shop.call(number, [], limit: 50),
      Server.tickets.hand_back(number, Seen.of(shop.ticket(number).worksheet)),
    ]
    statuses = simulate(only: [], () => {
      tasks.map_index(3, i => people[i].post_call(requests[i]).status())
    })

    // Whichever comes first rules out the other two.
    expect statuses.count(status => status == 200) == 1 and statuses.all(status => status < 500)
    ticket = shop.ticket(number)
    expect ticket.worksheet.repairs[0].has_begun() == (statuses[0] == 200)
    expect (ticket.worksheet.limit == 50) == (statuses[1] == 200)
    expect (ticket.handed_back is not none) == (statuses[2] == 200)
  })
}

test "of a stop and a hand-back at once, the stop is saved and the bicycle stays" {
  play(() => {
    shop = open_shop()
    number = shop.check_in("Ann", 100)
    shop.find(number, [("Chain", 60)])
    shop.set_progress(number, "Chain", :started)
    raising = shop.revising(number, "Chain", price: 140)
    statuses = simulate(only: [], () => {
      tasks.map_index(2, i => {
        if i == 0 {
          shop.max.post_call(raising).status()
        } else {
          seen = Seen.of(some(shop.ticket(number).worksheet))
          shop.cleo.post_call(Server.tickets.hand_back(number, seen)).status()
        }
      })
    })

    expect statuses == [200, 400] and shop.ticket(number).handed_back is none
  })
}

test "of two gifts, an increase and a yes at once, none is saved over another" {
  play(() => {
    shop = open_shop()
    number = shop.check_in("Ann", 0)
    shop.find(number, [("Cable", 8)])
    (mia, owner, cable) = (invited("Mia").0, signed_in("admin"), shop.repair(number, "Cable"))
    raising = shop.revising(number, "Cable", price: 12)
    (giving, calling) = (shop.giving(number, "Cable"), shop.call(number, [("Cable", :yes)]))
    simulate(only: [], () => {
      is_saved = tasks.map_index(4, i => {
        reply = match i {
          0 => shop.max.post_call(giving)
          1 => owner.post_call(giving)
          2 => mia.post_call(raising)
          else => shop.cleo.post_call(calling)
        }

        expect reply.status() < 500
        reply.status() == 200
      })

      now = shop.repair(number, "Cable")
      if is_saved[0] or is_saved[1] {
        expect is_saved.count(it => it) == 1
          and now == Repair { ..cable, price: 0, waived_price: 8 }
      } else {
        answer: Answer = if is_saved[3] { :yes(8, "") } else { :not_asked }
        expect is_saved[2] and now == Repair { ..cable, price: 12, answer }
      }
    })
  })
}

test "of two bookings and a find of one name at once, just one is saved" {
  play(() => {
    shop = open_shop()
    number = shop.check_in("Ann", 0)
    people = [copy shop.cleo, invited("Cal", :counter).0, copy shop.max]
    bells = [
      Terms { title: "Bell", price: 10 },
      Terms { title: "bell", price: 12 },
      Terms { title: "BELL", price: 14 },
    ]
    requests = [
      Server.tickets.book(number, bells[0]),
      Server.tickets.book(number, bells[1]),
      Server.repairs.add(number, bells[2], none),
    ]
    simulate(only: [], () => {
      statuses = tasks.map_index(3, i => people[i].post_call(requests[i]).status())
      expect statuses.sorted() == [200, 400, 400]
      first = statuses.find(200) else never
      expect shop.ticket(number).worksheet.repairs.map(it => (it.price, it.is_booked))
        == [(bells[first].price, first < 2)]
    })
  })
}
