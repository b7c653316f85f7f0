// A ticket's repairs, in order of importance.
import ../../share/worksheet { Line }
import ../../src/tickets { ShownTicket }
import ./parts { dollars }
import ./standing_badge { StandingBadge }

pub view RepairList(ticket: ShownTicket) {
  live lines = ticket.worksheet.lines()

  if @lines.is_empty() {
    <p class="empty">"No repairs have been found yet."</p>
  } else {
    <ul class="repairs">
      for line in @lines key line.repair.id { <li><RepairRow line={line}/></li> }
    </ul>
  }
}

view RepairRow(line: Line) {
  live repair = line.repair

  <div
    class="repair"
    data-standing={line.standing.name}
    class.unanswered={line.standing.is_unanswered}
  >
    <div class="what">
      <strong>{@repair.title}</strong>
      <StandingBadge line={line}/>
      if not @repair.note.is_blank() { <p class="muted">{@repair.note}</p> }
    </div>
    <span class="price">{dollars(@repair.price)}</span>
  </div>
}
