// A ticket's repairs, in order of importance.
import ../../share/worksheet { Line }
import ../../src/tickets { ShownTicket }
import ./parts { dollars }
import ./badges { ProgressBadge, StandingBadge }
import ./repair_actions { RepairActions }

pub view RepairList(ticket: ShownTicket) {
  live lines = ticket.worksheet.lines()
  live may_work = ticket.my_duties.has(:repairs)

  if @lines.is_empty() {
    <p class="empty">"No repairs have been found yet."</p>
  } else {
    <ul class="repairs">
      for line in @lines key line.repair.id {
        <li><RepairRow number={ticket.number} line={line} may_work={@may_work}/></li>
      }
    </ul>
  }
}

view RepairRow(number: Int, line: Line, may_work: Bool) {
  live repair = line.repair

  <div
    class="repair"
    data-standing={line.standing.name}
    class.unanswered={line.standing.is_unanswered}
  >
    <div class="what">
      <strong>{@repair.title}</strong>
      <StandingBadge line={line}/>
      <ProgressBadge progress={@repair.progress}/>
      if not @repair.note.is_blank() { <p class="muted">{@repair.note}</p> }
    </div>
    <span class="price">{dollars(@repair.price)}</span>
    if may_work { <RepairActions number={number} line={line}/> }
  </div>
}
