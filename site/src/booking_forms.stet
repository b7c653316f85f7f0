// The counter's fields for booking a job.
import editing { Draft }
import widgets/dialog
import ../../src/repairs { Finding }
import ../../src/tickets
import ./layout { Field }
import ./parts { AmountField }
import ./repair_forms { TitleField }

pub view BookingDialog(number: Int, on.close) {
  var draft = Draft<Finding>.blank()

  <dialog.Dialog aria-label="Book a job" on.close={on.close()}>
    <form
      edits={edit @draft}
      key={number}
      on.submit={
        await Server.tickets.book(number, form)
        on.close()
      }
    >
      <h2>"Book a job"</h2>
      <p>"Book it once the customer has said yes. It goes last, and uses none of the limit."</p>
      <JobFields id="job" job={edit @draft}/>
      <footer>
        <button type="button" on.click={on.close()}>"Cancel"</button>
        <button class="primary">"Book it"</button>
      </footer>
    </form>
  </dialog.Dialog>
}

view JobFields(id: HtmlName, edit job: Draft<Finding>) {
  <div class="job-fields">
    <TitleField
      id={id}
      label="Job"
      title={@job.title.text()}
      form-part={edit @job.title}
      on.input={editing.enter(edit @job.title, value)}
      on.pick={
        editing.enter(edit @job.title, value.title)
        @job.price.set(value.price)
      }
    />
    <AmountField label="Agreed price" value={edit @job.price} required/>
    <Field label="What the customer was told" value={edit @job.note} placeholder="Optional" autocomplete="off"/>
  </div>
}
