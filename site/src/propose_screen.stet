// Where a household puts together a trade of its own, or a revision.
import calls
import drafts
import editing { Draft }
import router
import widgets/dialog
import widgets/toasts
import ../../share/terms { Terms }
import ../../share/tower { Unit }
import ../../src/households
import ../../src/neighbors { Neighbor }
import ../../src/talks { Note }
import ../../src/trades
import ./cautions { ProposalCautions }
import ./layout { Shell }
import ./practice { FillInPlan }
import ./sketch { Sketch }
import ./trade_picker { TradePicker }

// What the form keeps on the device. Only the hours that are still offered are shown or sent.
data Unsent { sketch: Sketch, note: Note = "" }

view ProposeScreen(unit: Unit) at "/propose/{unit}" in Shell {
  live neighbor = await Server.neighbors.one(unit)
  live profile = await Server.households.profile()
  live home = await Server.neighbors.home()
  var draft = Draft<Unsent>.blank().preset((edit new) => {
    new.sketch.set(Sketch.of(starting_terms(@neighbor), @neighbor.our_side))
  })

  live drawn = @draft.sketch.value() else panic("any hours make a Sketch")
  live decision = calls.deciding_on(@neighbor.situation)
  live is_revision = not @neighbor.situation.agreed.is_empty()
  live sketch = @drawn.within(Sketch.of_offers(@profile.marks, @neighbor.marks))
  live is_accepting =
    @sketch.terms(@neighbor.our_side) is some(terms) and has_accepted(@neighbor, terms)

  fn send(terms: Terms, note: Note) {
    news: Text = if has_accepted(@neighbor, terms) { "You've accepted." } else { "Sent to {unit}." }
    await Server.trades.propose(@decision.seen, terms, note)
    toasts.show(news, kind: :success)
    router.push("/")
  }

  fn confirm_ending() -> Bool {
    if has_accepted(@neighbor, Terms {}) {
      detail = "{unit} has proposed this, so it ends now."
      return await dialog.confirm("End your agreement?", detail, accept: "Accept")
    }

    detail = "It stays in force until {unit} accepts too."
    await dialog.confirm("Propose ending your agreement?", detail, accept: "Propose it")
  }

  // It runs after the form's submit has ended, which would otherwise erase the drawn hours too.
  action send_ending(note: Note) {
    skip if running

    if not await confirm_ending() { return }
    await send(Terms {}, note)
    @draft.note.set("")
  }

  // Every button that sends submits the form, so none can miss the note or its limit. It returns
  // true once all of the form has been sent.
  fn submit(unsent: Unsent, is_ending: Bool = false) -> Bool {
    if is_ending {
      send_ending(unsent.note)
      return false
    }

    terms = @sketch.terms(@neighbor.our_side) else panic("Send is disabled until the trade is even")
    await send(terms, unsent.note)
    true
  }

  <title>"A trade with {unit}"</title>
  <header>
    <hgroup>
      <h1>
        if @is_revision { "Revise your agreement with {unit}" } else { "Propose a trade to {unit}" }
      </h1>
      <p>"Choose from the hours that each of you has offered."</p>
    </hgroup>
    if has_accepted(@neighbor, Terms {}) {
      <button form="trade" name="is_ending" value="true">"Accept ending it"</button>
    } else if @is_revision {
      <button form="trade" name="is_ending" value="true">"Propose ending it"</button>
    }
  </header>
  if @home is some(home) {
    <FillInPlan home={home} neighbor={@neighbor} on.draw={@draft.sketch.set(value)}/>
  }
  if @sketch != @drawn {
    <p class="alert warning">"Some hours are no longer offered, so they've been left out."</p>
  }

  <form
    id="trade"
    class="week-form"
    edits={edit @draft}
    key={unit}
    on.submit={if await submit(form) { form.reset() }}
  >
    <TradePicker
      sketch={@sketch}
      our_marks={@profile.marks}
      neighbor={@neighbor}
      on.draw={@draft.sketch.set(value)}
    />
    <div class="stack finish">
      <Balance got={@sketch.hours_got()} given={@sketch.hours_given()}/>
      if @home is some(home) and @sketch.terms(@neighbor.our_side) is some(terms) {
        <ProposalCautions home={home} neighbor={@neighbor} terms={terms}/>
      }
      <label>"A note, if you like" <textarea rows="2" value={edit @draft.note}></textarea></label>
      <drafts.Autosave name="trade"/>
      if @is_accepting {
        <p>"{unit} has accepted these hours, so they take effect as soon as you do."</p>
      } else {
        <p class="muted">"Nothing changes until {unit} accepts."</p>
      }
      <div class="row">
        <button class="primary" disabled={@sketch.terms(@neighbor.our_side) is none}>
          if @is_accepting { "Accept" } else { "Send to {unit}" }
        </button>
        <button
          type="button"
          class="ghost"
          on.click={
            form.reset()
            router.push("/")
          }
        >
          "Cancel"
        </button>
      </div>
    </div>
  </form>
}

// Proposing terms that the neighbor has accepted makes them the agreement at once.
fn has_accepted(neighbor: Neighbor, terms: Terms) -> Bool {
  neighbor.awaiting is :us and neighbor.situation.open == terms
}

fn starting_terms(neighbor: Neighbor) -> Terms {
  if neighbor.situation.open is some(terms) and not terms.is_empty() { return terms }
  neighbor.situation.agreed
}

view Balance(got: Int, given: Int) {
  <p
    class="alert balance"
    class.success={got == given and got > 0}
    class.warning={got != given}
    role="status"
  >
    if got != given {
      "You get {got.with_noun("hour", "hours")} and give {given}. Add or remove hours until those match."
    } else if got == 0 {
      "Choose some hours to get, and as many to give."
    } else {
      "An even trade: {got.with_noun("hour", "hours")} each."
    }
  </p>
}
