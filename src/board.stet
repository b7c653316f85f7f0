// The bicycles that are in the shop now, as the workshop and the counter each need to see them.
import server/backend { User }
import ../share/repair { Repair }
import ../share/stage { Stage }
import ./access
import ./callbacks { ShownAttempt }
import ./state { State }
import ./ticket { Details, Phone, Ticket }

pub data Card {
  key number: Int,
  details: Details,
  checked_in: Moment,
  stage: Stage,
  to_do: List<Repair>,
  to_ask: List<Repair>,
}

fn Card.new(number: Int, ticket: Ticket) -> Card {
  sheet = ticket.worksheet
  Card {
    number,
    details: ticket.details,
    checked_in: ticket.checked_in,
    stage: stage.of(sheet),
    to_do: stage.to_do(sheet),
    to_ask: stage.to_ask(sheet),
  }
}

export query workshop(user: User, db: State) -> List<Card> {
  access.open_tickets(db, user).map(((number, ticket)) => Card(number, ticket))
}

pub data Callback { card: Card, phone: Phone, waiting_since: Moment, last_attempt: ShownAttempt? }

export query call_list(user: User, db: State) -> List<Callback> {
  access.permit(user, :customers)
  var waiting = List<Callback>()
  for (number, ticket) in access.open_tickets(db, user) {
    waiting_since = ticket.waiting_since else continue
    phone = access.phone(db, user, number) else panic("checking in saves a phone number")
    last_attempt = callbacks.last_attempt(db, user, ticket)
    waiting.push(Callback { card: Card(number, ticket), phone, waiting_since, last_attempt })
  }

  most_urgent_first(waiting)
}

fn most_urgent_first(waiting: [Callback]) -> List<Callback> {
  claim is_permutation(result, waiting)

  // A stalled bicycle is never below one that has work, and otherwise the longest wait is first.
  claim every later in 0..result.size {
    every earlier in 0..later {
      if result[later].card.stage is :stalled { result[earlier].card.stage is :stalled }
    }
  }

  claim every i in 1..result.size {
    if result[i - 1].card.stage == result[i].card.stage {
      result[i - 1].waiting_since <= result[i].waiting_since
    }
  }

  waiting.sorted_by(callback => (callback.card.stage is not :stalled, callback.waiting_since))
}
