// The bicycles that are in the shop now, as the workshop and the counter each need to see them.
import server/backend { User }
import ../share/repair { Repair }
import ../share/stage { Stage }
import ./access
import ./callbacks { ShownAttempt }
import ./roles
import ./state { State }
import ./ticket { Details, Phone, Ticket }

pub data Card {
  key number: Int,
  details: Details,
  checked_in: Moment,
  stage: Stage,
  to_do: List<Repair>,
  to_ask: List<Repair>,
  stopped: List<Repair>,
}

fn Card.new(number: Int, ticket: Ticket) -> Card {
  sheet = ticket.worksheet
  Card {
    number,
    details: ticket.details,
    checked_in: ticket.checked_in,
    stage: ticket.stage(),
    to_do: stage.to_do(sheet),
    to_ask: stage.to_ask(sheet),
    stopped: sheet.repairs.filter(repair => repair.is_stopped_part_way),
  }
}

export query workshop(user: User, db: State) -> List<Card> {
  access.open_tickets(db, user).map(((number, ticket)) => Card(number, ticket))
}

pub data Callback { card: Card, phone: Phone, waiting_since: Moment, last_attempt: ShownAttempt? }

export query call_list(user: User, db: State) -> List<Callback> {
  claim succeeds == (roles.with_rank(user.role) is :counter | :owner)

  // It has every customer who is waiting. `State.invariants` says who those are.
  claim if succeeds {
    every number: Int {
      if db.tickets.row(number) is some(ticket)
          and ticket.handed_back is none
          and ticket.waiting_since is not none {
        any callback in result { callback.card.number == number }
      }
    }
  }

  // It has nobody else, and each has their own phone number, stage, work and questions.
  claim if succeeds {
    every callback in result { is_true_to(db, callback) }
  }

  claim if succeeds { is_most_urgent_first(result) }

  access.permit(user, :customers)
  var waiting = List<Callback>()
  open = access.open_tickets(db, user)
  for at, (number, ticket) in open {
    invariant every i in 0..at {
      open[i].1.waiting_since is none
        or any callback in waiting { callback.card.number == open[i].0 }
    }

    waiting_since = ticket.waiting_since else continue
    phone = access.phone(db, user, number) else panic("checking in saves a phone number")
    last_attempt = callbacks.last_attempt(db, user, ticket)
    waiting.push(Callback { card: Card(number, ticket), phone, waiting_since, last_attempt })
  }

  most_urgent_first(waiting)
}

fn most_urgent_first(waiting: [Callback]) -> List<Callback> {
  claim is_permutation(result, waiting)
  claim is_most_urgent_first(result)

  waiting.sorted_by(callback => (not callback.card.to_do.is_empty(), callback.waiting_since))
}

// A bicycle with no approved work left is never below one that has some, and otherwise the longest
// wait is first.
spec fn is_most_urgent_first(list: [Callback]) -> Bool {
  every later in 0..list.size {
    every earlier in 0..later {
      (if list[later].card.to_do.size == 0 { list[earlier].card.to_do.size == 0 })
        and (if (list[earlier].card.to_do.size == 0) == (list[later].card.to_do.size == 0) {
          list[earlier].waiting_since <= list[later].waiting_since
        })
    }
  }
}

spec fn is_true_to(db: State, callback: Callback) -> Bool {
  ticket = db.tickets.row(callback.card.number) else return false
  ticket.handed_back is none
    and ticket.waiting_since == callback.waiting_since
    and callback.card.details == ticket.details
    and access.is_phone_of(db, callback.card.number, callback.phone)
    and callback.card.to_do == stage.to_do(ticket.worksheet)
    and callback.card.stage == ticket.stage()
    and callback.card.to_ask == stage.to_ask(ticket.worksheet)
}
