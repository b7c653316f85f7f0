// One bicycle's ticket, which becomes its receipt once it has been handed back.
import icons { Icon }
import locale
import widgets/dialog
import ../../share/stage
import ../../src/history { ShownEntry }
import ../../src/repairs
import ../../src/tickets { Intake, ShownTicket }
import ./badges { NotLookedOverBadge }
import ./bill { Bill, HandBackDialog }
import ./booking_forms { BookingDialog }
import ./history_list { HistoryList }
import ./intake_forms { CorrectionDialog }
import ./layout { ShopLayout }
import ./parts { PhoneLink, Tag }
import ./repair_forms { NewRepairForm }
import ./repair_list { RepairList }
import ./spending { Spending }

view TicketScreen(number: Int) at "/tickets/{number}" in ShopLayout {
  live ticket = await Server.tickets.one(number)
  live entries = await Server.history.of_ticket(number)

  <title>"#{number} {@ticket.details.bicycle}"</title>
  <Heading ticket={@ticket} entries={@entries}/>
  <div class="with-aside">
    if @ticket.handed_back is some(handed_back) {
      <div class="card stack">
        <h2>
          "Receipt " <small class="muted">"handed back {locale.date_time(handed_back)}"</small>
        </h2>
        <Bill sheet={@ticket.worksheet}/>
      </div>
    } else {
      <Work ticket={@ticket}/>
    }
    <aside class="stack">
      if @ticket.handed_back is none {
        <div class="card"><Spending sheet={@ticket.worksheet}/></div>
      }
      <HistoryList entries={@entries}/>
    </aside>
  </div>
}

view Heading(ticket: ShownTicket, entries: List<ShownEntry>) {
  <header>
    <hgroup>
      <h1>{ticket.details.bicycle} " " <Tag number={ticket.number}/></h1>
      <p class="facts">
        <span>{ticket.details.customer}</span>
        if ticket.phone is some(phone) { <PhoneLink phone={phone}/> }
        <span>"Checked in {locale.date_time(ticket.checked_in)}"</span>
      </p>
    </hgroup>
    if ticket.handed_back is not none {
      <button on.click={Window.print()}><Icon name={icons.printer}/>"Print"</button>
    } else if ticket.my_duties.has(:customers) {
      <CounterButtons ticket={ticket} entries={entries}/>
    }
  </header>
}

view CounterButtons(ticket: ShownTicket, entries: List<ShownEntry>) {
  live needs_call = not stage.to_ask(ticket.worksheet).is_empty()
  live is_ready = ticket.stage is :ready
  var is_correcting = false
  var is_booking = false
  var is_handing_back = false

  <div class="row">
    <button class="ghost" on.click={@is_correcting = true}>
      <Icon name={icons.pencil}/>
      "Edit details"
    </button>
    <button on.click={@is_booking = true}><Icon name={icons.plus}/>"Book a job"</button>
    <a class="button" class.primary={@needs_call} href="/calls/{ticket.number}">
      <Icon name={icons.phone_call}/>
      "Record a call"
    </a>
    <button class.primary={@is_ready} on.click={@is_handing_back = true}>
      <Icon name={icons.receipt}/>
      "Hand back"
    </button>
  </div>
  if @is_correcting and ticket.phone is some(phone) {
    <CorrectionDialog
      number={ticket.number}
      intake={Intake { details: ticket.details, phone }}
      on.close={@is_correcting = false}
    />
  }
  if @is_booking {
    <BookingDialog number={ticket.number} on.close={@is_booking = false}/>
  }
  if @is_handing_back {
    <HandBackDialog ticket={ticket} entries={entries} on.close={@is_handing_back = false}/>
  }
}

view Work(ticket: ShownTicket) {
  <div class="stack">
    if not ticket.details.request.is_blank() {
      <p class="request"><strong>"Came in for: "</strong>{ticket.details.request}</p>
    }
    <h2>"Repairs " <small class="muted">"most important first"</small></h2>
    <RepairList ticket={ticket}/>
    if ticket.stage is :to_inspect { <Inspection ticket={ticket}/> }
    if ticket.my_duties.has(:repairs) {
      <NewRepairForm number={ticket.number} listed={ticket.worksheet.repairs}/>
    }
  </div>
}

view Inspection(ticket: ShownTicket) {
  // A slip here would let the bicycle skip its inspection, and can't be taken back.
  fn find_nothing_else() {
    question = "Have you looked the whole bicycle over, and found nothing else?"
    if await dialog.confirm(question, accept: "Yes, I have") {
      await Server.repairs.find_nothing_else(ticket.number)
    }
  }

  <div class="row">
    <NotLookedOverBadge/>
    if ticket.my_duties.has(:repairs) {
      <button class="small end" on.click={await find_nothing_else()}>"Nothing else found"</button>
    }
  </div>
}
