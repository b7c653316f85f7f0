// The mechanics' forms.
import calls
import editing { Draft }
import form_state
import widgets/combobox { Combobox }
import widgets/dialog
import ../../share/repair { Repair, Terms, Title }
import ../../src/price_book { Suggestion }
import ../../src/repairs
import ./layout { Field }
import ./parts { AmountField, dollars, quoted }

pub view NewRepairForm(number: Int, listed: List<Repair>) {
  var title = ""

  fn pick(suggestion: Suggestion) {
    @title = suggestion.title
    await form_state.enter("new-repair", "price", "{suggestion.price}")
  }

  <form
    id="new-repair"
    class="card new-repair"
    on.submit={
      // allow(unchecked-edit): this only adds, and the name starts blank.
      await Server.repairs.add(number, form)
      form.reset()
      @title = ""
      Window.focus("new-title")
    }
  >
    <h2>"Found something?"</h2>
    <div class="fields">
      <TitleField
        id="new-title"
        name="title"
        label="Repair"
        title={@title}
        on.input={@title = value}
        on.pick={await pick(value)}
      />
      <AmountField label="Price" name="price" required/>
      <Field
        label="What to tell the customer"
        name="note"
        placeholder="Why it matters (optional)"
        autocomplete="off"
      />
      <label>
        "Importance"
        <select name="above">
          <option value="">"Last on the list"</option>
          for repair in listed { <option value={repair.id}>"Above {repair.title}"</option> }
        </select>
      </label>
    </div>
    <footer><button class="primary">"Add repair"</button></footer>
  </form>
}

// Suggests repairs that the shop has done before, each with its price.
pub view TitleField(
  id: HtmlName,
  label: Str,
  title: Str,
  on.input: Text,
  on.pick: Suggestion,
  ...input,
) {
  live found = Server.price_book.suggest(Title.of(title))
  live suggestions = calls.keep_previous(@found)

  <div class="title-field">
    <label for={id}>{label}</label>
    <Combobox
      id={id}
      required
      text={title}
      options={@suggestions.value else []}
      no_options=""
      option_class="suggestion"
      on.input={on.input(value)}
      on.pick={await on.pick(value)}
      ...
    >
      view row(suggestion) {
        <span>{suggestion.title}</span>
        <span class="muted">{dollars(suggestion.price)}</span>
      }
    </Combobox>
  </div>
}

pub view RepairEditor(number: Int, repair: Repair, on.close) {
  var draft = Draft.of(repair.terms())

  // These don't follow the repair, so that an edit that has been overtaken can be taken back.
  var is_name_fixed = not repair.can_be_renamed_or_removed()
  var is_price_fixed = repair.is_on_the_house()

  <dialog.Dialog aria-label="Edit {repair.title}" on.close={on.close()}>
    <form
      edits={edit @draft}
      key={repair.id}
      on.submit={
        await Server.repairs.revise(number, repair.id, form)
        on.close()
      }
    >
      <h2>"Edit “{repair.title}”"</h2>
      <AmountField
        label="New price"
        value={edit @draft.price}
        hint={price_hint(repair)}
        readonly={@is_price_fixed}
        required
        autofocus
      />
      <Field label="Name" value={edit @draft.title} readonly={@is_name_fixed} required/>
      <div>
        <label>
          "Note for the call"
          <textarea aria-label="Note for the call" value={edit @draft.note}></textarea>
          if words_hint(repair) is some(hint) { <small class="wording">{hint}</small> }
        </label>
      </div>
      <footer>
        <button type="button" on.click={on.close()}>"Cancel"</button>
        <button class="primary">"Save"</button>
      </footer>
    </form>
  </dialog.Dialog>
}

fn price_hint(repair: Repair) -> Text {
  if repair.is_on_the_house() { return "It's on the house, so the price can't change." }
  match (repair.progress, repair.answer) {
    (:done, _) => "It's finished, so the price can only come down."
    (_, :yes(agreed, _)) =>
      "The customer said yes to {dollars(agreed)}. Any more needs another call."
    (_, :no) => "The customer said no. That stands until the counter records another answer."
    (:started, _) => "If a higher price isn't cleared by the limit, work stops for a call."
    else => ""
  }
}

fn words_hint(repair: Repair) -> Text? {
  :yes(_, heard) = repair.answer else return none
  consequence = match repair.progress {
    :not_started => "Any others need another call."
    :started => "Any others stop the work, and need another call."
    :done => "It's finished, so they can't change."
  }

  "The words were {quoted(heard)} when the customer said yes. {consequence}"
}
