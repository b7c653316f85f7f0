import calls { Edit, Seen }
import tasks
import server/scenarios { wait }
import ../share/worksheet { standings }
import ./account { signed_in }
import ./board
import ./history
import ./main { play }
import ./people { invited }
import ./repairs
import ./shop { intake_for, open_shop }
import ./tickets
import ./callbacks

with scenarios

test "a later booking goes last, waits its turn, and leaves the call list as it was" {
  play(() => {
    shop = open_shop()
    for customer in ["Ann", "Bo"] {
      shop.find(shop.check_in(customer, 50), [("Rear wheel", 150)])
      wait(1m)
    }

    shop.cleo.send(Server.callbacks.miss(101, true, ""))
    waiting = shop.cleo.send(Server.board.call_list())
    shop.book(101, "Bell", 10)
    expect shop.cleo.send(Server.board.call_list()) == waiting
    expect standings(shop.ticket(101).worksheet) == [:over_limit, :held]
    expect shop.set_progress(101, "Bell", :started) fails e and e.kind is :invalid

    taken = "That repair is already on this ticket."
    expect shop.book(101, "rear wheel", 100) fails e and e.message == taken
    shop.cleo.send(shop.call(101, [("Rear wheel", :no)]))
    expect shop.book(101, "rear wheel", 100) fails e and e.message == taken
    expect standings(shop.ticket(101).worksheet) == [:declined, :agreed]

    bell = shop.repair(101, "Bell")
    was = Finding { title: "Bell", price: 10 }
    renaming = Server.repairs.revise(101, bell.id, Edit.of(was, Finding { ..was, title: "Horn" }))
    expect shop.max.send(renaming) fails e and e.message.contains("keeps its name")
    expect shop.max.send(Server.repairs.remove(101, Seen.of(bell))) fails e and e.kind is :invalid
    shop.set_progress(101, "Bell", :started)
    shop.set_progress(101, "Bell", :not_started)

    shop.cleo.send(shop.call(101, [("Bell", :no)]))
    expect shop.column(101) == :ready and shop.repair(101, "Bell").is_booked
    shop.hand_back(101)
    expect shop.cleo.send(Server.history.of_ticket(101))[0].events == [:handed_back(0)]
  })
}

test "only the counter and an owner can book, and only while the bicycle is in the shop" {
  play(() => {
    shop = open_shop()
    number = shop.check_in("Ann", 0)
    booking = Server.tickets.book(number, Finding { title: "Bell", price: 10, note: "Brass" })
    expect shop.max.send(booking) fails e and e.message == "Only counter staff can do that."
    signed_in("admin").send(booking)
    expect shop.repair(number, "Bell").answer == :yes(10, "Brass")
    expect shop.max.send(Server.history.of_ticket(number))[0].events
      == [:booked("Bell", 10, "Brass")]

    shop.hand_back(number)
    expect shop.book(number, "Horn", 5) fails e
      and e.message == "That bicycle has been handed back."
  })
}

test "a booked job needs a fresh answer to other words, and never falls back on the limit" {
  play(() => {
    shop = open_shop()
    number = shop.check_in("Ann", 500)
    shop.book(number, "Bell", 10, "Brass")
    shop.reword(number, "Bell", "Tin")
    expect standings(shop.ticket(number).worksheet) == [:reworded]
    shop.reword(number, "Bell", "Brass")
    shop.reprice(number, "Bell", 10.01)
    expect standings(shop.ticket(number).worksheet) == [:price_rose]
    expect shop.column(number) == :to_inspect
  })
}

test "of two bookings and a find of one name at once, just one is saved" {
  play(() => {
    shop = open_shop()
    number = shop.check_in("Ann", 0)
    people = [copy shop.cleo, invited("Cal", :counter).0, copy shop.max]
    bells = [
      Finding { title: "Bell", price: 10 },
      Finding { title: "bell", price: 12 },
      Finding { title: "BELL", price: 14 },
    ]
    requests = [
      Server.tickets.book(number, bells[0]),
      Server.tickets.book(number, bells[1]),
      Server.repairs.add(number, bells[2], none),
    ]
    simulate(only: [], () => {
      statuses = tasks.map_index(3, i => people[i].post_call(requests[i]).status())
      expect statuses.sorted() == [200, 400, 400]
      first = statuses.find(200) else never
      expect shop.ticket(number).worksheet.repairs.map(it => (it.price, it.is_booked))
        == [(bells[first].price, first < 2)]
    })
  })
}

// ## At check-in

fn numbered_jobs(count: Size) -> List<Finding> {
  List.filled_by(count, i => Finding { title: "Job {i}", price: 1 })
}

test "a check-in with a job that's refused names that job, and uses no ticket or number" {
  play(() => {
    shop = open_shop()
    expect shop.check_in("Ann", 50, booked: [("Tune-up", 90), (" tune-up ", 80)]) fails e
      and e.message == "That repair is already on this ticket."
      and e.field == "jobs[1].title"

    too_many = "A ticket can't have more than 100 repairs."
    expect shop.cleo.send(
      Server.tickets.check_in(intake_for("Ann"), 50, numbered_jobs(101))
    ) fails e
      and e.message == too_many
      and e.field == "jobs[100].title"

    dearest =
      Server.tickets.check_in(intake_for("Ann"), 50, [Finding { title: "Frame", price: 100_000 }])
    too_dear = dearest.body.replace("100000.00", "100000.01")
    expect too_dear != dearest.body and shop.cleo.post(dearest.path, too_dear).status() == 400
    expect shop.max.send(dearest) fails e and e.kind is :forbidden
    expect shop.max.send(Server.board.workshop()).is_empty()

    expect shop.cleo.send(Server.tickets.check_in(intake_for("Ann"), 50, numbered_jobs(100))) == 101
    expect shop.ticket(101).worksheet.repairs.map(it => copy it.title)
      == numbered_jobs(100).map(it => copy it.title)
    expect shop.book(101, "Bell", 10) fails e and e.message == too_many
    expect shop.find(101, [("Bell", 10)]) fails e and e.message == too_many
  })
}
