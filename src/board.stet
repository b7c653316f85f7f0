// The bicycles that are in the shop now.
import server/backend { User }
import ./access
import ./state { State }

pub data Card { key number: Int, customer: Text, bicycle: Text, checked_in: Moment }

// The bicycle that came in first is first.
export query workshop(user: User, db: State) -> List<Card> {
  access.open_tickets(db, user).map(((number, ticket)) => Card {
    number,
    customer: ticket.details.customer,
    bicycle: ticket.details.bicycle,
    checked_in: ticket.checked_in,
  })
}
