// A ticket's repairs, in order of importance.
import extra/sortable { Sortable }
import ../../share/worksheet { Line, Worksheet }
import ../../src/repairs
import ../../src/tickets { ShownTicket }
import ./parts { Price }
import ./badges { BookedBadge, OnTheHouseBadge, ProgressBadge, StandingBadge }
import ./repair_actions { RepairActions }

pub view RepairList(ticket: ShownTicket) {
  if ticket.worksheet.repairs.is_empty() {
    <p class="empty">
      if ticket.stage is :to_inspect {
        "No repairs have been found yet."
      } else {
        "It has been looked over, and needs no repairs."
      }
    </p>
  } else if ticket.my_duties.has(:repairs) {
    <MechanicsList number={ticket.number} saved={ticket.worksheet}/>
  } else {
    <ul class="repairs">
      for line in ticket.worksheet.lines() key line.repair.id { <li><RepairRow line={line}/></li> }
    </ul>
  }
}

view MechanicsList(number: Int, saved: Worksheet) {
  // A row stays where it's dropped while the move is being saved.
  live lines = {
    var sheet = copy saved
    for call in Server.repairs.move.pending {
      if sheet.moved(call.args.id, call.args.above) is some(moved) { sheet = moved }
    }

    sheet.lines()
  }

  <Sortable
    class="repairs"
    label="Repairs"
    items={@lines}
    id={line => line.repair.id}
    name={line => line.repair.title}
    by_handle_only
    on.move={Server.repairs.move(number, value.id, value.before)}
  >
    view row(line) {
      <RepairRow line={line}><RepairActions number={number} line={line}/></RepairRow>
    }
  </Sortable>
}

view RepairRow(line: Line, children: view()) {
  live repair = line.repair

  <div
    class="repair"
    data-standing={line.standing.name}
    class.unanswered={line.standing.is_unanswered}
  >
    <div class="what">
      <strong>{@repair.title}</strong>
      <BookedBadge repair={@repair}/>
      <OnTheHouseBadge repair={@repair}/>
      <StandingBadge line={line}/>
      <ProgressBadge repair={@repair}/>
      if not @repair.note.is_blank() { <p class="muted">{@repair.note}</p> }
    </div>
    <span class="price"><Price repair={@repair}/></span>
    children()
  </div>
}
