// The mechanics' mutations. bench.stet has what each does to a worksheet.
import server/backend { Tx, User }
import ../share/money { Amount }
import ../share/repair { Note, Repair, Title }
import ./access
import ./bench
import ./history
import ./state { State }

// What a mechanic writes down about a repair.
pub data Finding { title: Title, price: Amount, note: Note = "" }

// `above` is the id of the repair that this one matters more than, or none to put it last.
export mutation add(
  user: User,
  edit db: State,
  edit tx: Tx,
  number: Int,
  finding: Finding,
  above: Text?,
) {
  var ticket = access.ticket_to_change(db, user, number, :repairs)
  Finding { title, price, note } = finding
  bench.add(edit ticket.worksheet, Repair { id: tx.new_id(), title, price, note }, above)
  history.save(edit db, tx, number, ticket, [:found(title, price)])
}
