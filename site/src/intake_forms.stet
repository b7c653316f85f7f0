// Checking a bicycle in, and correcting what was written down then.
import editing { Draft }
import router
import widgets/dialog
import ../../share/money { Amount }
import ../../share/repair { Terms }
import ../../src/tickets { Intake }
import ./booking_forms { BookedTotals, JobRow, JobRows }
import ./layout { Field, ShopLayout }
import ./parts { AmountField }

data CheckIn { intake: Intake, jobs: List<JobRow>, limit: Amount }

view CheckInScreen() at "/check-in" in ShopLayout {
  var draft = Draft<CheckIn>.blank()

  // Back doesn't restore a form that has gained rows, and a saved draft would keep the phone number
  // on the device.
  task keep_jobs {
    run while not @draft.jobs.is_empty()

    await router.ask_before_leaving("Leave without creating the ticket?")
  }

  fn check_in(typed: CheckIn) -> Int {
    jobs = typed.jobs.map(job => Terms { title: job.title, price: job.price, note: job.note })
    await Server.tickets.check_in(typed.intake, typed.limit, jobs)
  }

  <title>"Check in a bicycle"</title>
  <form
    class="card check-in"
    edits={edit @draft}
    key={1}
    on.submit={
      number = await check_in(form)
      form.reset()
      router.push("/tickets/{number}")
    }
  >
    <h1>"Check in a bicycle"</h1>
    <IntakeFields intake={edit @draft.intake}/>
    <JobRows jobs={edit @draft.jobs}/>
    <AmountField
      label="Spending limit"
      value={edit @draft.limit}
      required
      hint="This is for extras, on top of the booked jobs. Ask “If we find anything, how much may we spend without calling you?” With 0, we call about every extra."
    />
    <BookedTotals jobs={@draft.jobs} limit={@draft.limit.value()}/>
    <footer><button class="primary">"Create the ticket"</button></footer>
  </form>
}

pub view CorrectionDialog(number: Int, intake: Intake, on.close) {
  var draft = Draft.of(intake)

  <dialog.Dialog aria-label="Edit details" on.close={on.close()}>
    <form
      edits={edit @draft}
      key={number}
      on.submit={
        await Server.tickets.correct(number, form)
        on.close()
      }
    >
      <h2>"Edit details"</h2>
      <IntakeFields intake={edit @draft}/>
      <footer>
        <button type="button" on.click={on.close()}>"Cancel"</button>
        <button class="primary">"Save"</button>
      </footer>
    </form>
  </dialog.Dialog>
}

view IntakeFields(edit intake: Draft<Intake>) {
  <div class="pair">
    <Field
      label="Customer"
      value={edit @intake.details.customer}
      required
      autofocus
      autocomplete="off"
    />
    <Field label="Phone" type="tel" value={edit @intake.phone} required autocomplete="off"/>
  </div>
  <Field
    label="Bicycle"
    placeholder="Color, make and model"
    value={edit @intake.details.bicycle}
    required
    autocomplete="off"
  />
  <div>
    <label>"What it came in for" <textarea value={edit @intake.details.request}></textarea></label>
  </div>
}
