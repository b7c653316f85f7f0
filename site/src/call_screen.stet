// The screen that's open while someone talks to a customer. It shows what their answers come to
// before anything is saved.
import icons { Icon }
import router
import widgets/dialog
import widgets/toasts
import ../../share/call { quote }
import ../../share/totals
import ../../src/callbacks { CallSheet }
import ../../src/history { ShownEntry }
import ./badges { NotLookedOverBadge }
import ./call_questions { Questions }
import ./decisions
import ./heard { Heard }
import ./history_list { HistoryList }
import ./layout { ShopLayout }
import ./parts { AmountField, PhoneLink, Tag, dollars }
import ./spending { Spending }

const leaving_question = "Leave without saving the customer's answers?"

view CallScreen(number: Int) at "/calls/{number}" in ShopLayout {
  live sheet = await Server.callbacks.sheet(number)
  live entries = await Server.history.of_ticket(number)
  var note = ""
  var heard = Heard {}
  var is_ending = false  // An answer that was ticked now would go with the screen.
  live has_unsaved_answers = @heard != Heard {}

  task keep_answers {
    run while @has_unsaved_answers

    await router.ask_before_leaving(leaving_question)
  }

  fn miss(left_message: Bool) {
    // The task above isn't asked about a move that code makes.
    if @has_unsaved_answers and not await dialog.confirm(leaving_question, accept: "Leave") {
      return
    }

    @is_ending = true
    await Server.callbacks.miss(number, left_message, @note) catch error {
      @is_ending = false
      fail error
    }

    router.push("/calls")
  }

  <title>"Call {@sheet.details.customer}"</title>
  <header>
    <hgroup>
      <h1>"Call {@sheet.details.customer}"</h1>
      <p><a href="/tickets/{number}">{@sheet.details.bicycle}</a> " " <Tag number={number}/></p>
      if not @sheet.is_looked_over { <p><NotLookedOverBadge/> " More may come up."</p> }
    </hgroup>
    <div class="row">
      <span class="dial"><PhoneLink phone={@sheet.phone}/></span>
      <button on.click={await miss(false)}><Icon name={icons.phone_missed}/>"No answer"</button>
      <button on.click={await miss(true)}><Icon name={icons.voicemail}/>"Left a message"</button>
    </div>
  </header>
  <CallForm
    number={number}
    sheet={@sheet}
    entries={@entries}
    heard={edit @heard}
    note={edit @note}
    is_ending={edit @is_ending}
  />
}

view CallForm(
  number: Int,
  sheet: CallSheet,
  entries: List<ShownEntry>,
  edit heard: Heard,
  edit note: Text,
  edit is_ending: Bool,
) {
  live saved = sheet.worksheet
  live outcome = @heard.outcome(@saved)
  live answered = @outcome.call.replies.map(reply => Text(reply.title))
  live decision =
    decisions.on_ticket(quote(@saved), entries, event => decisions.stops_a_call(event, @answered))

  fn save() {
    @is_ending = true
    await @decision.make(seen => {
      await Server.callbacks.record(number, seen, @outcome.call, @note)
    }) catch error {
      @is_ending = false
      fail error
    }

    @heard = Heard {}
    await next_draw()
    toasts.show("The call with {sheet.details.customer} is saved.", kind: :success)
    router.push("/calls")
  }

  <div class="with-aside call">
    <fieldset disabled={@is_ending}>
      <Questions saved={@saved} outcome={@outcome} on.press={@heard.press(value)}/>
    </fieldset>
    <form class="card" on.submit={await save()}>
      <h2>"After this call"</h2>
      <Spending sheet={@outcome.worksheet}/>
      // A limit that was typed for an earlier call mustn't come back in a later one.
      <AmountField
        label="New limit"
        value={edit @heard.typed_limit}
        placeholder="No change"
        data-never-store=""
      />
      if totals.limit_for_the_rest(@outcome.worksheet) is some(enough) {
        <button type="button" class="small" on.click={@heard.typed_limit = "{enough}"}>
          <Icon name={icons.trending_up}/>
          "Raise it to {dollars(enough)} to fit the rest"
        </button>
      }
      <label>
        "Note"
        <textarea
          value={edit @note}
          maxlength="500"
          placeholder="Anything else that they said"
        ></textarea>
      </label>
      if @outcome.problem is some(problem) { <p class="alert danger" role="alert">{problem}</p> }
      <button class="primary" disabled={@outcome.problem is not none}>"Save the call"</button>
    </form>
    <HistoryList entries={entries}/>
  </div>
}
