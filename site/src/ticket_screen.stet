// One bicycle's ticket.
import icons { Icon }
import locale
import ../../src/history
import ../../src/tickets { Intake, ShownTicket }
import ./history_list { HistoryList }
import ./intake_forms { CorrectionDialog }
import ./layout { ShopLayout }
import ./parts { PhoneLink, Tag }
import ./repair_forms { NewRepairForm }
import ./repair_list { RepairList }
import ./spending { Spending }

view TicketScreen(number: Int) at "/tickets/{number}" in ShopLayout {
  live ticket = await Server.tickets.one(number)
  live entries = await Server.history.of_ticket(number)

  <title>"#{number} {@ticket.details.bicycle}"</title>
  <Heading ticket={@ticket}/>
  <div class="with-aside">
    <div class="stack">
      if not @ticket.details.request.is_blank() {
        <p class="request"><strong>"Came in for: "</strong>{@ticket.details.request}</p>
      }
      <h2>"Repairs " <small class="muted">"most important first"</small></h2>
      <RepairList ticket={@ticket}/>
      if @ticket.my_duties.has(:repairs) {
        <NewRepairForm number={number} listed={@ticket.worksheet.repairs}/>
      }
    </div>
    <aside class="stack">
      <div class="card"><Spending sheet={@ticket.worksheet}/></div>
      <HistoryList entries={@entries}/>
    </aside>
  </div>
}

view Heading(ticket: ShownTicket) {
  var is_correcting = false

  <header>
    <hgroup>
      <h1>{ticket.details.bicycle} " " <Tag number={ticket.number}/></h1>
      <p class="facts">
        <span>{ticket.details.customer}</span>
        if ticket.phone is some(phone) { <PhoneLink phone={phone}/> }
        <span>"Checked in {locale.date_time(ticket.checked_in)}"</span>
      </p>
    </hgroup>
    if ticket.phone is some(phone) {
      <button class="ghost" on.click={@is_correcting = true}>
        <Icon name={icons.pencil}/>
        "Edit details"
      </button>
      <a class="button" href="/calls/{ticket.number}">
        <Icon name={icons.phone_call}/>"Record a call"
      </a>
      if @is_correcting {
        <CorrectionDialog
          number={ticket.number}
          intake={Intake { details: ticket.details, phone }}
          on.close={@is_correcting = false}
        />
      }
    }
  </header>
}
