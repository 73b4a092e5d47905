// The managers' screen. For anyone else its query is refused, and they get the error page.
import calls
import editing { Draft }
import widgets/dialog
import widgets/toasts
import ../../share/tower { Tower, Unit }
import ../../src/office { Applicant, Directory, Request }
import ./layout { Field, Shell }
import ./tower_drawing { TowerDrawing }
import ./unit_dialog { UnitDialog, announce_assignment }

view OfficeScreen() at "/office" in Shell {
  live directory = await Server.office.directory()
  live queue = @directory.applicants.filter(person => person.is_in_queue)
  var open_unit: Unit? = none
  var is_editing_tower = false

  <title>"Office"</title>
  <header>
    <hgroup>
      <h1>{@directory.tower.name}</h1>
      <p>"You decide who lives where. Households' hours and agreements are theirs alone."</p>
    </hgroup>
    <button on.click={@is_editing_tower = true}>"Edit the tower"</button>
  </header>
  <Figures directory={@directory}/>
  <div class="columns">
    <section>
      <h2>"Waiting for a unit"</h2>
      if @queue.is_empty() {
        <p class="empty">
          "Nobody is waiting. Residents appear here once they've joined and said where they live."
        </p>
      }
      <ul class="list queue">
        for person in @queue { <QueueRow person={person}/> }
      </ul>
    </section>
    <section class="wide">
      <h2>"Units"</h2>
      <TowerDrawing directory={@directory} on.open={@open_unit = value}/>
    </section>
  </div>
  if @open_unit is some(unit) {
    <UnitDialog unit={unit} directory={@directory} on.close={@open_unit = none}/>
  }
  if @is_editing_tower {
    <TowerEditor tower={@directory.tower} on.close={@is_editing_tower = false}/>
  }
}

view Figures(directory: Directory) {
  live settled = directory.occupants.filter(person => person.standing is :settled)
  live households = Set.of(@settled.map(person => person.unit)).size
  live units = directory.tower.floors * directory.tower.units_per_floor

  <dl class="stats">
    <div><dt>"Units with a household"</dt><dd>"{@households} of {@units}"</dd></div>
    <div><dt>"Residents"</dt><dd>"{@settled.size}"</dd></div>
    <div>
      <dt>"Waiting to join"</dt>
      <dd>"{directory.occupants.size - @settled.size}"</dd>
    </div>
  </dl>
}

view QueueRow(person: Applicant) {
  // The request that the row appeared with, or that the manager was last told of. calls.deciding_on
  // wouldn't do, since it forgets an old change, and can't say what the change was.
  var known = Request {
    id: person.id,
    asked_for: person.asked_for,
    request_changes: person.request_changes,
  }

  fn assign(unit: Unit) {
    name = person.name
    match await Server.office.confirm(@known, unit) {
      :assigned(standing) => announce_assignment(name, unit, standing)
      :changed(request) => {
        @known = request
        news: Text = if request.asked_for is some(asked) {
          "now asks for {asked}"
        } else {
          "no longer asks for a unit"
        }

        fail calls.invalid("{name} {news}, so nothing was assigned. Please look again.")
      }
    }
  }

  <li>
    <div>{person.name}<small>{person.email}</small></div>
    // allow(unchecked-edit): The field only suggests a unit, and `confirm` checks the request.
    <form class="row" on.submit={await assign(form)}>
      <input
        name="unit"
        aria-label="Unit for {person.name}"
        inputmode="numeric"
        value={person.asked_for}
        required
      />
      <button aria-label="Assign {person.name}">"Assign"</button>
    </form>
  </li>
}

view TowerEditor(tower: Tower, on.close) {
  var draft = Draft.of(tower)

  <dialog.Dialog aria-label="Edit the tower" on.close={on.close()}>
    <h2>"Edit the tower"</h2>
    <form
      edits={edit @draft}
      key={1}
      on.submit={
        await Server.office.set_tower(form)
        toasts.show("The tower is saved.", kind: :success)
        on.close()
      }
    >
      <Field label="Name" value={edit @draft.name} required/>
      <Field label="Floors" inputmode="numeric" value={edit @draft.floors} required/>
      <Field
        label="Units on each floor"
        inputmode="numeric"
        value={edit @draft.units_per_floor}
        required
      />
      <footer>
        <button type="button" on.click={on.close()}>"Cancel"</button>
        <button class="primary">"Save"</button>
      </footer>
    </form>
  </dialog.Dialog>
}
