// The mechanics' forms.
import ../../share/repair { Repair }
import ../../src/repairs
import ./layout { Field }
import ./parts { AmountField }

pub view NewRepairForm(number: Int, listed: List<Repair>) {
  <form
    class="card new-repair"
    on.submit={
      await Server.repairs.add(number, form)
      form.reset()
      Window.focus("new-repair")
    }
  >
    <h2>"Found something?"</h2>
    <div class="fields">
      <Field id="new-repair" label="Repair" name="title" required autocomplete="off"/>
      <AmountField label="Price" name="price" required/>
      <Field
        label="What to tell the customer"
        name="note"
        placeholder="Why it matters (optional)"
        autocomplete="off"
      />
      <label>
        "Importance"
        <select name="above">
          <option value="">"Last on the list"</option>
          for repair in listed { <option value={repair.id}>"Above {repair.title}"</option> }
        </select>
      </label>
    </div>
    <footer><button class="primary">"Add repair"</button></footer>
  </form>
}
