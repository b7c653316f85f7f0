// Checking a bicycle in, and correcting what was written down then.
import editing { Draft }
import router
import widgets/dialog
import ../../src/tickets { Intake }
import ./layout { Field, ShopLayout }
import ./parts { AmountField }

view CheckInScreen() at "/check-in" in ShopLayout {
  var draft = Draft<Intake>.blank()

  <title>"Check in a bicycle"</title>
  <form
    class="card check-in"
    edits={edit @draft}
    key={1}
    on.submit={
      number = await Server.tickets.check_in(form)
      form.reset()
      router.push("/tickets/{number}")
    }
  >
    <h1>"Check in a bicycle"</h1>
    <IntakeFields intake={edit @draft}/>
    <AmountField
      label="Spending limit"
      name="limit"
      required
      hint="Ask “How much may we spend without calling you?” With 0, we call about everything."
    />
    <footer><button class="primary">"Create the ticket"</button></footer>
  </form>
}

pub view CorrectionDialog(number: Int, intake: Intake, on.close) {
  var draft = Draft.of(intake)

  <dialog.Dialog aria-label="Edit details" on.close={on.close()}>
    <form
      edits={edit @draft}
      key={number}
      on.submit={
        await Server.tickets.correct(number, form)
        on.close()
      }
    >
      <h2>"Edit details"</h2>
      <IntakeFields intake={edit @draft}/>
      <footer>
        <button type="button" on.click={on.close()}>"Cancel"</button>
        <button class="primary">"Save"</button>
      </footer>
    </form>
  </dialog.Dialog>
}

view IntakeFields(edit intake: Draft<Intake>) {
  <div class="pair">
    <Field
      label="Customer"
      value={edit @intake.details.customer}
      required
      autofocus
      autocomplete="off"
    />
    <Field label="Phone" type="tel" value={edit @intake.phone} required autocomplete="off"/>
  </div>
  <Field
    label="Bicycle"
    placeholder="Color, make and model"
    value={edit @intake.details.bicycle}
    required
    autocomplete="off"
  />
  <div>
    <label>"What it came in for" <textarea value={edit @intake.details.request}></textarea></label>
  </div>
}
