// The screen that's open while someone talks to a customer. It shows what their answers come to
// before anything is saved.
import calls { CallError }
import icons { Icon }
import router
import widgets/dialog
import widgets/toasts
import ../../share/totals
import ../../src/callbacks
import ../../src/history
import ./badges { NotLookedOverBadge }
import ./call_questions { Questions }
import ./decisions
import ./heard { Heard }
import ./history_list { HistoryList }
import ./layout { ShopLayout }
import ./parts { AmountField, PhoneLink, Tag, dollars }
import ./spending { Spending }

const leaving_question = "Leave without saving the customer's answers?"

view CallScreen(number: Int) at "/calls/{number}" in ShopLayout {
  live sheet = await Server.callbacks.sheet(number)
  live entries = await Server.history.of_ticket(number)
  var heard = Heard {}
  var remark = ""
  var is_ending = false
  live has_unsaved_answers = @heard != Heard {}
  live outcome = @heard.outcome(@sheet.worksheet)
  live decision = decisions.on_call(@sheet.worksheet, @entries, @outcome.call.replies)

  task keep_answers {
    run while @has_unsaved_answers

    await router.ask_before_leaving(leaving_question)
  }

  // An answer that was ticked from now on would go with the screen, which stays until the call list
  // has loaded. So the buttons come back only if `record` fails.
  fn end_call(record: fn() fails CallError) {
    @is_ending = true
    await record() catch error {
      @is_ending = false
      fail error
    }

    router.push("/calls")
  }

  fn save() {
    customer = copy @sheet.details.customer
    await end_call(() => {
      await @decision.make(seen => {
        await Server.callbacks.record(number, seen, @outcome.call, @remark)
      })

      // The answers are saved now. Waiting for a draw takes their ticks off the screen, and stops
      // `keep_answers`, before the move to the call list begins.
      @heard = Heard {}
      await next_draw()
      toasts.show("The call with {customer} is saved.", kind: :success)
    })
  }

  fn miss(left_message: Bool) {
    // `keep_answers` isn't asked about a move that code makes.
    if @has_unsaved_answers and not await dialog.confirm(leaving_question, accept: "Leave") {
      return
    }

    await end_call(() => await Server.callbacks.miss(number, left_message, @remark))
  }

  <title>"Call {@sheet.details.customer}"</title>
  <header>
    <hgroup>
      <h1>"Call {@sheet.details.customer}"</h1>
      <p><a href="/tickets/{number}">{@sheet.details.bicycle}</a> " " <Tag number={number}/></p>
      if not @sheet.is_looked_over { <p><NotLookedOverBadge/> " More may come up."</p> }
    </hgroup>
    <div class="row">
      <span class="dial"><PhoneLink phone={@sheet.phone}/></span>
      <button on.click={await miss(false)}><Icon name={icons.phone_missed}/>"No answer"</button>
      <button on.click={await miss(true)}><Icon name={icons.voicemail}/>"Left a message"</button>
    </div>
  </header>
  <div class="with-aside call">
    <fieldset disabled={@is_ending}>
      <Questions saved={@sheet.worksheet} outcome={@outcome} on.press={@heard.press(value)}/>
    </fieldset>
    <form class="card" on.submit={await save()}>
      <h2>"After this call"</h2>
      <Spending sheet={@outcome.worksheet}/>
      // A limit that was typed for an earlier call mustn't come back in a later one.
      <AmountField
        label="New limit"
        value={edit @heard.typed_limit}
        placeholder="No change"
        data-never-store=""
      />
      if totals.limit_for_the_rest(@outcome.worksheet) is some(enough) {
        <button type="button" class="small" on.click={@heard.typed_limit = "{enough}"}>
          <Icon name={icons.trending_up}/>
          "Raise it to {dollars(enough)} to fit the rest"
        </button>
      }
      <label>
        "Note"
        <textarea
          value={edit @remark}
          maxlength="500"
          placeholder="Anything else that they said"
        ></textarea>
      </label>
      if @outcome.problem is some(problem) { <p class="alert danger" role="alert">{problem}</p> }
      <button class="primary" disabled={@outcome.problem is not none}>"Save the call"</button>
    </form>
    <HistoryList entries={@entries}/>
  </div>
}
