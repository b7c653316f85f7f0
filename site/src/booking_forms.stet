// The counter's fields for booking a job.
import editing { Draft }
import icons { Icon }
import widgets/dialog
import ../../share/money { Amount, Money }
import ../../share/repair { Terms, Title, Words }
import ../../src/tickets
import ./layout { Field }
import ./parts { AmountField, dollars }
import ./repair_forms { TitleField }

pub view BookingDialog(number: Int, on.close) {
  var draft = Draft<Terms>.blank()

  <dialog.Dialog aria-label="Book a job" on.close={on.close()}>
    <form
      edits={edit @draft}
      key={number}
      on.submit={
        await Server.tickets.book(number, form)
        on.close()
      }
    >
      <h2>"Book a job"</h2>
      <p>"Book it once the customer has said yes. It goes last, and uses none of the limit."</p>
      <JobFields
        id="job"
        title={edit @draft.title}
        price={edit @draft.price}
        note={edit @draft.note}
      />
      <footer>
        <button type="button" on.click={on.close()}>"Cancel"</button>
        <button class="primary">"Book it"</button>
      </footer>
    </form>
  </dialog.Dialog>
}

// A job on the check-in form. The id keeps its row apart from the others as they're removed.
pub data JobRow { key id: Int, title: Title, price: Amount, note: Words = "" }

pub view JobRows(edit jobs: Draft<List<JobRow>>) {
  fn add_row() {
    id = Random.below(1 << 50)
    @jobs.add().id.set(id)
    Window.focus("job-{id}")
  }

  <h2 class="jobs-heading">
    "Booked jobs " <small class="muted">"agreed at the counter, each at its price"</small>
  </h2>
  for at, job in @jobs {
    <div class="job-row" role="group" aria-label="Job {at + 1}">
      <JobFields
        id="job-{job.id.value() else at}"
        title={edit @jobs[at].title}
        price={edit @jobs[at].price}
        note={edit @jobs[at].note}
      />
      <button
        type="button"
        class="ghost icon small"
        aria-label="Remove job {at + 1}"
        on.click={_ = @jobs.remove(at)}
      >
        <Icon name={icons.x}/>
      </button>
    </div>
  }
  <div>
    <button type="button" on.click={add_row()}><Icon name={icons.plus}/>"Book a job"</button>
  </div>
}

pub view BookedTotals(jobs: Draft<List<JobRow>>, limit: Amount?) {
  live booked = booked_total(jobs)
  live most = if @booked is some(booked) and limit is some(extras) { booked + extras } else { none }

  <dl class="booked-totals">
    <div><dt>"Booked"</dt><dd>{figure(@booked)}</dd></div>
    <div><dt>"Limit for extras"</dt><dd>{figure(limit)}</dd></div>
    <div class="total"><dt>"At most, without a call"</dt><dd>{figure(@most)}</dd></div>
  </dl>
}

// Returns none while a price can't be read, since the customer would be told too little.
fn booked_total(jobs: Draft<List<JobRow>>) -> Money? {
  var total: Money = 0
  for job in jobs { total += try job.price.value() }
  total
}

fn figure(amount: Money?) -> Text { dollars(amount else return "—") }

view JobFields(
  id: HtmlName,
  edit title: Draft<Title>,
  edit price: Draft<Amount>,
  edit note: Draft<Words>,
) {
  <div class="job-fields">
    <TitleField
      id={id}
      label="Job"
      title={@title.text()}
      form-part={edit @title}
      on.input={editing.enter(edit @title, value)}
      on.pick={
        editing.enter(edit @title, value.title)
        @price.set(value.price)
      }
    />
    <AmountField label="Agreed price" value={edit @price} required/>
    <Field
      label="What the customer was told"
      value={edit @note}
      placeholder="Optional"
      autocomplete="off"
    />
  </div>
}
