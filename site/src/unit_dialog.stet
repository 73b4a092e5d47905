// Who lives in one unit, for a manager to add someone or move them out.
import calls
import text_search
import widgets/combobox
import widgets/dialog
import widgets/toasts
import ../../share/tower { Unit }
import ../../src/office { Applicant, Directory, Occupant }
import ../../src/residence { Standing }

pub view UnitDialog(unit: Unit, directory: Directory, on.close) {
  live occupants = directory.occupants.filter(person => person.unit == unit)

  <dialog.Dialog aria-label="Unit {unit}" on.close={on.close()}>
    <div class="stack">
      <header class="row">
        <h2>"Unit {unit}"</h2>
        <button class="ghost end" on.click={on.close()}>"Close"</button>
      </header>
      if @occupants.is_empty() { <p class="empty">"Nobody lives here yet."</p> }
      <ul class="list" tabindex="-1">
        for person in @occupants { <OccupantRow person={person}/> }
      </ul>
      <AssignForm unit={unit} applicants={directory.applicants}/>
      if not @occupants.is_empty() {
        <small class="muted">
          "Anyone you add joins this household only once both have said yes. If a new household is moving in, move the old one out first."
        </small>
      }
    </div>
  </dialog.Dialog>
}

view OccupantRow(person: Occupant) {
  live decision = calls.deciding_on(person)
  live consequence = if person.is_last {
    "They're the last of this household, so its hours and any agreements will be erased."
  } else {
    "The rest of the household keeps its hours and any agreements."
  }

  <li>
    <div>
      {person.name}
      if person.standing is :assigned { <small>"Waiting for the household to let them in"</small> }
      if person.standing is :let_in { <small>"Let in, and has yet to answer"</small> }
    </div>
    <button
      aria-label="Move {person.name} out"
      on.click={
        question = "Move {person.name} out of {person.unit}?"
        if await dialog.confirm(question, @consequence, accept: "Move out", is_destructive: true) {
          await Server.office.move_out(@decision.seen)
        }
      }
    >
      "Move out"
    </button>
  </li>
}

view AssignForm(unit: Unit, applicants: List<Applicant>) {
  var search = ""
  live options = applicants
    .map(person => combobox.Option { value: person.id, label: "{person.name} ({person.email})" })
    .filter(option => text_search.contains(option.label, @search))

  fn assign(id: Text) {
    name = applicants.first_where(person => person.id == id)?.name else "They"
    announce_assignment(name, unit, await Server.office.assign(id, unit))
  }

  // allow(unchecked-edit): The field starts empty, and the server refuses a member of another.
  <form
    class="row"
    on.submit={
      await assign(form)
      form.reset()
    }
  >
    <div>
      <combobox.SearchableSelect
        name="id"
        aria-label="Add someone"
        placeholder="Add someone who has no unit"
        options={@options}
        on.search={@search = value}
        required
      />
    </div>
    <button class="primary">"Assign"</button>
  </form>
}

pub fn announce_assignment(name: Str, unit: Unit, standing: Standing) {
  if standing is :settled {
    toasts.show("{name} has moved into {unit}.", kind: :success)
  } else if standing is :let_in {
    toasts.show("{name} has already been let into {unit}, and has yet to answer.")
  } else {
    toasts.show("{name} is assigned to {unit}, and now waits for the household to let them in.")
  }
}
