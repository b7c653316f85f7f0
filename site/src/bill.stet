// What the customer pays when they collect their bicycle.
import widgets/dialog
import ../../share/stage
import ../../share/totals
import ../../share/worksheet { Worksheet }
import ../../src/history { ShownEntry }
import ../../src/tickets { ShownTicket }
import ./badges { BookedBadge, OnTheHouseBadge }
import ./decisions
import ./parts { Price, dollars }

pub view Bill(sheet: Worksheet) {
  live done = sheet.repairs.filter(repair => repair.progress is :done)
  live not_done = sheet.repairs.filter(repair => repair.progress is not :done)

  <dl class="bill">
    for repair in @done {
      <div>
        <dt>
          {repair.title} " " <BookedBadge repair={repair}/> " " <OnTheHouseBadge repair={repair}/>
          if repair.answer is :yes(agreed, _) {
            <small class="muted">"Customer said yes to {dollars(agreed)}"</small>
          } else if not repair.is_on_the_house() {
            <small class="muted">"Within the {dollars(sheet.limit)} limit"</small>
          }
        </dt>
        <dd><Price repair={repair}/></dd>
      </div>
    }
    <div class="total"><dt>"Total"</dt><dd>{dollars(totals.bill(sheet))}</dd></div>
  </dl>
  if totals.on_the_house(sheet) is some(given) {
    <p class="given">"On the house: {dollars(given)}"</p>
  }
  if not @not_done.is_empty() {
    <p class="not-done muted">
      "Not done, and not billed: "
      for at, repair in @not_done {
        if at > 0 { ", " }
        {repair.title}
        if repair.is_booked { " " <BookedBadge repair={repair}/> }
        if repair.is_on_the_house() {
          " " <OnTheHouseBadge repair={repair}/> " " <Price repair={repair}/>
        }
      }
    </p>
  }
}

pub view HandBackDialog(ticket: ShownTicket, entries: List<ShownEntry>, on.close) {
  live sheet = ticket.worksheet
  live decision = decisions.on_hand_back(@sheet, entries)
  live obstacle = stage.why_it_must_stay(@sheet)

  <dialog.Dialog aria-label="Hand back" on.close={on.close()}>
    <form
      on.submit={
        await @decision.make(seen => await Server.tickets.hand_back(ticket.number, seen))
        on.close()
      }
    >
      <h2>"Hand back to {ticket.details.customer}"</h2>
      <Bill sheet={@sheet}/>
      if ticket.stage is :to_inspect {
        <p class="alert warning">
          "This bicycle hasn't been looked over yet, so it may need more work."
        </p>
      }
      if @obstacle is some(obstacle) {
        <p class="alert warning">{obstacle}</p>
      } else {
        <p>"The ticket can't be changed after this."</p>
      }
      <footer>
        <button type="button" on.click={on.close()}>"Cancel"</button>
        <button class="primary" disabled={@obstacle is not none}>"Close the ticket"</button>
      </footer>
    </form>
  </dialog.Dialog>
}
