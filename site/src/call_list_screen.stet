// The customers to call, beginning with those whose bicycles are at a standstill.
import calls { Seen }
import icons { Icon }
import router
import widgets/dialog
import widgets/relative_time { RelativeTime }
import ../../share/repair { Repair }
import ../../src/board { Callback }
import ../../src/callbacks { ShownAttempt }
import ../../src/ticket { Reach }
import ./badges { NotLookedOverBadge }
import ./layout { ShopLayout }
import ./parts { PhoneLink, Tag, dollars }

view CallListScreen() at "/calls" in ShopLayout {
  live callbacks = await Server.board.call_list()
  live stalled = @callbacks.filter(callback => callback.card.to_do.is_empty())
  live others = @callbacks.filter(callback => not callback.card.to_do.is_empty())

  <title>"Calls"</title>
  <h1>"Calls to make"</h1>
  if @callbacks.is_empty() {
    <div class="empty">
      <Icon name={icons.circle_check}/>
      <p>"Nobody needs a call. A customer appears here when a repair needs their answer."</p>
    </div>
  }
  <Group class="stalled" title="Call first" reason="no approved work left" callbacks={@stalled}/>
  <Group
    class="working"
    title="Call next"
    reason="the mechanics have work meanwhile"
    callbacks={@others}
  />
}

view Group(title: Str, reason: Str, callbacks: List<Callback>, ...div) {
  if not callbacks.is_empty() {
    <div ...>
      <h2>{title} " " <small class="muted">{reason}</small></h2>
      <ul class="callbacks">
        for callback in callbacks key callback.card.number { <CallbackRow callback={callback}/> }
      </ul>
    </div>
  }
}

view CallbackRow(callback: Callback) {
  live card = callback.card

  <li class="callback">
    <div class="who">
      <h3>{@card.details.customer}</h3>
      <p>
        <a href="/tickets/{@card.number}">{@card.details.bicycle}</a> " "
        <Tag number={@card.number}/>
      </p>
      <PhoneLink phone={callback.phone}/>
    </div>
    <dl class="questions">
      for repair in @card.to_ask { <Question repair={repair}/> }
      if @card.to_ask.size > 1 {
        <div class="sum">
          <dt>"Together"</dt><dd>{dollars(@card.to_ask.sum(repair => repair.price))}</dd>
        </div>
      }
    </dl>
    <div class="state muted">
      <p>"Came up " <RelativeTime at={callback.waiting_since} is_past={true}/></p>
      if not @card.to_do.is_empty() {
        <p class="left">
          "{@card.to_do.size.with_noun("approved repair", "approved repairs")} left"
        </p>
      }
      if @card.stage is :to_inspect { <p><NotLookedOverBadge/></p> }
      if callback.last_attempt is some(attempt) { <LastAttempt attempt={attempt}/> }
    </div>
    <CallButton callback={callback}/>
  </li>
}

view CallButton(callback: Callback) {
  live card = callback.card

  fn start_call() {
    // allow(unchecked-edit): colleagues keep trying as they watch, and a live call is asked about.
    seen = Seen.of(callback.last_attempt)
    if callback.last_attempt is some(other) and other.reach is :dialing and not other.is_mine {
      question = "{other.by} may still be on the phone with {@card.details.customer}."
      if not await dialog.confirm(question, accept: "Call anyway") { return }
    }

    await Server.callbacks.start(@card.number, seen)
    router.push("/calls/{@card.number}")
  }

  <button
    class.primary={@card.to_do.is_empty()}
    aria-label="Call {@card.details.customer} about #{@card.number}"
    on.click={await start_call()}
  >
    <Icon name={icons.phone_call}/>
    "Call"
  </button>
}

view LastAttempt(attempt: ShownAttempt) {
  <p class="attempt" class.primary={attempt.reach is :dialing}>
    "{attempt.by} {describe(attempt.reach)} "
    <RelativeTime at={attempt.at} is_past={true}/>
  </p>
}

table describe(reach: Reach) -> Str {
  :dialing      => "started a call"
  :no_answer    => "got no answer"
  :left_message => "left a message"
}

view Question(repair: Repair) {
  <div>
    <dt>
      {repair.title}
      if repair.answer is :yes(agreed, heard) {
        if repair.price > agreed { <small class="warning">" (was {dollars(agreed)})"</small> }
        if repair.note != heard { <small class="warning">" (new words)"</small> }
      }
      if repair.answer is :undecided { <small class="warning">" (undecided)"</small> }
    </dt>
    <dd>{dollars(repair.price)}</dd>
  </div>
}
