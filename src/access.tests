import calls { Edit, ExportCall, Seen }
import test_tabs
import server/access_test { Customer }
import server/scenarios { TestClient, anonymous, wait }
import server/two_worlds
import ../share/call { Call, Quote }
import ./account { signed_in }
import ./callbacks
import ./main { play }
import ./people { invited }
import ./shop { intake_for, open_shop }
import ./tickets
import ./tickets { Intake }

// This fails if a user can see or change what's another's, or use what's only for another role. It
// finds each export by itself. Everyone who works here shares the tickets, so those routes are
// listed.
test "each route keeps users apart" with scenarios {
  set_time_limit(5m)
  access_test.run(play, set_up_users, [
    :shared("/_calls/account/join"),
    :shared("/_calls/reset/*"),
    :shared("/_calls/archive/*"),
    :shared("/_calls/board/*"),
    :shared("/_calls/callbacks/*"),
    :shared("/_calls/history/*"),
    :shared("/_calls/price_book/*"),
    :shared("/_calls/repairs/*"),
    :shared("/_calls/tickets/*"),
  ])
}

// The test above lets a `:shared` route send anything. This one plays a scene twice, changing only
// a secret, and fails if any route then sends an outsider something different.
test "only an owner can tell what a colleague's email address is" with scenarios {
  set_time_limit(5m)
  two_worlds.run(play, worlds => {
    (admin, (bo, _)) = (signed_in("admin"), invited("bo"))
    _ = worlds.secretly_either(
      owner: admin,
      outsiders: [bo, anonymous()],
      () => admin.post_call(Server.people.invite("Ann", "ann@example.com", :mechanic)),
      () => admin.post_call(Server.people.invite("Ann", "amy@example.com", :mechanic)),
    )
    try_the_counters_changes(bo)
  })
}

test "a mechanic can't tell what a customer's phone number is" with scenarios {
  set_time_limit(5m)
  two_worlds.run(play, worlds => {
    shop = open_shop()
    _ = worlds.secretly_either(
      owner: shop.cleo,
      outsiders: [copy shop.max, anonymous()],
      () => shop.cleo.post_call(Server.tickets.check_in(intake_for("Ann", "555-0142"), 100)),
      () => shop.cleo.post_call(Server.tickets.check_in(intake_for("Ann", "555-0199"), 100)),
    )
    try_the_counters_changes(shop.max)
  })
}

// privacy.stet proves that no query gives one away, but not that no mutation copies one elsewhere.
test "nor does a phone number show once it has been corrected, called and billed" with scenarios {
  set_time_limit(5m)
  two_worlds.run(play, worlds => {
    shop = open_shop()
    number = shop.check_in("Ann", 100)
    shop.find(number, [("Wheel", 150)])
    _ = worlds.secretly_either(
      owner: shop.cleo,
      outsiders: [copy shop.max, anonymous()],
      () => shop.cleo.post_call(correction(number, "555-0177")),
      () => shop.cleo.post_call(correction(number, "555-0199")),
    )
    shop.cleo.send(Server.callbacks.start(number, Seen.of(none)))
    shop.cleo.send(Server.callbacks.miss(number, true, ""))
    shop.cleo.send(shop.call(number, [("Wheel", :yes)]))
    shop.set_progress(number, "Wheel", :done)
    shop.hand_back(number)
    try_the_counters_changes(shop.max)
  })
}

// The first test never gets these calls to work for someone who then leaves.
test "someone who leaves the counter gets no more phone numbers, and can't save a call"
    with scenarios, test_tabs {
  play(() => {
    (shop, (cal, id)) = (open_shop(), invited("Cal", :counter))
    shop.find(shop.check_in("Ann", 100), [("Wheel", 150)])
    (tab, calling) = (cal.open_tab("/calls"), shop.call(101, [("Wheel", :yes)]))
    expect tab.received_text().contains("555-0142")

    is_gone = each(true, false)
    signed_in("admin").send(
      if is_gone {
        Server.people.set_disabled(id, true)
      } else {
        Server.people.set_role(id, :mechanic)
      }
    )
    _ = shop.cleo.send(correction(101, "555-0199"))
    wait(1m)
    expect not tab.received_text().contains("555-0199")
    expect cal.post_call(calling).status() == (if is_gone { 401 } else { 403 })
    shop.cleo.send(calling)
  })
}

fn correction(number: Int, phone: Str) -> ExportCall<Intake> {
  Server.tickets.correct(number, Edit.of(intake_for("Ann"), intake_for("Ann", phone)))
}

// two_worlds can't make up these calls' arguments. A right guess at the phone number mustn't get a
// different refusal from a wrong one.
fn try_the_counters_changes(outsider: TestClient) {
  guess = Edit.of(intake_for("Ann", "555-0142"), intake_for("Anne"))
  _ = outsider.post_call(Server.tickets.correct(101, guess))
  seen = Seen.of(some(Quote { limit: 100, repairs: [] }))
  _ = outsider.post_call(Server.callbacks.record(101, seen, Call { replies: [], limit: 200 }, ""))
}

// A route that's added to one of these files is refused to the other role too, unless it's listed.
const not_for_mechanics = """
  /_calls/callbacks/* /_calls/board/call_list /_calls/tickets/* except /_calls/tickets/one
  """

const not_for_the_counter = "/_calls/repairs/*"

// This is called for each of two users, on one server. If the test can't make an export work, it
// prints a line to add here, and a release waits for that.
fn set_up_users(name: Str) -> Customer {
  (user, signed_out, owner) = (invited(name).0, invited("old-{name}").0, signed_in("admin"))
  expect signed_out.post("/_calls/sign_out", "").status() == 204
  (leaver, leaver_id) = invited("left-{name}", :owner)
  Customer {
    people: [user],
    staff: [copy owner],
    staff_only: ["/_calls/people/*"],
    refused: [
      (signed_out, "/_calls/account/me"),
      (invited("mechanic-{name}").0, not_for_mechanics),
      (invited("counter-{name}", :counter).0, not_for_the_counter),
    ],
    leavers: [(leaver, owner.new_call(Server.people.set_disabled(leaver_id, true)))],
  }
}
