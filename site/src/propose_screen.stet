// Where a household puts together a trade of its own, or a revision.
import calls
import drafts
import editing { Draft }
import router
import widgets/toasts
import ../../share/terms { Terms }
import ../../share/tower { Unit }
import ../../src/households
import ../../src/neighbors { Neighbor }
import ../../src/talks { Note }
import ../../src/trades
import ./cautions { ProposalCautions }
import ./ending { EndingButton, confirm_ending, has_proposed_ending }
import ./layout { Shell }
import ./practice { FillInPlan }
import ./sketch { Sketch }
import ./trade_picker { TradePicker }

// What the form keeps on the device. Only the hours that are still offered are shown or sent.
data Unsent { sketch: Sketch, note: Note = "" }

view ProposeScreen(unit: Unit) at "/propose/{unit}" in Shell {
  live neighbor = await Server.neighbors.one(unit)
  live profile = await Server.households.profile()
  live home = await Server.neighbors.home()
  var draft = Draft<Unsent>.blank().preset((edit new) => {
    new.sketch.set(Sketch.of(starting_terms(@neighbor), @neighbor.our_side))
  })

  live decision = calls.deciding_on(@neighbor.situation)
  live all_drawn = @draft.sketch.value() else panic("any hours make a Sketch")
  live still_offered = @all_drawn.within(Sketch.of_offers(@profile.marks, @neighbor.marks))
  live even_terms = @still_offered.terms(@neighbor.our_side)

  fn send_trade(unsent: Unsent) {
    terms = @even_terms else panic("Send is disabled until the trade is even")
    is_accepting = has_accepted(@neighbor, terms)
    await Server.trades.propose(@decision.seen, terms, unsent.note)
    announce_and_leave(unit, is_accepting)
  }

  // A mutation that the form waits for erases its whole draft. The drawn hours have to stay, so
  // this is an action, which is given only the note.
  action send_ending(note: Note) {
    skip if running

    if not await confirm_ending(@neighbor) { return }
    is_accepting = has_proposed_ending(@neighbor)
    await Server.trades.propose(@decision.seen, Terms {}, note)
    announce_and_leave(unit, is_accepting)
    @draft.note.set("")
  }

  <title>"A trade with {unit}"</title>
  <Heading neighbor={@neighbor}/>
  if @home is some(home) {
    <FillInPlan home={home} neighbor={@neighbor} on.draw={@draft.sketch.set(value)}/>
  }
  if @still_offered != @all_drawn {
    <p class="alert warning">"Some hours are no longer offered, so they've been left out."</p>
  }

  <form
    id="trade"
    class="week-form"
    edits={edit @draft}
    key={unit}
    on.submit={match press_of(form) {
      :trade => {
        await send_trade(form)
        form.reset()
      }
      :ending(note) => send_ending(note)
    }}
  >
    <TradePicker
      sketch={@still_offered}
      our_marks={@profile.marks}
      neighbor={@neighbor}
      on.draw={@draft.sketch.set(value)}
    />
    <div class="stack finish">
      <Balance got={@still_offered.hours_got()} given={@still_offered.hours_given()}/>
      if @home is some(home) and @even_terms is some(terms) {
        <ProposalCautions home={home} neighbor={@neighbor} terms={terms}/>
      }
      <label>"A note, if you like" <textarea rows="2" value={edit @draft.note}></textarea></label>
      <drafts.Autosave name="trade"/>
      <SendOrCancel neighbor={@neighbor} even_terms={@even_terms}/>
    </div>
  </form>
}

// Which button submitted the form.
type Press = trade | ending(Note)

fn press_of(unsent: Unsent, is_ending: Bool = false) -> Press {
  if is_ending { :ending(unsent.note) } else { :trade }
}

fn announce_and_leave(unit: Unit, is_accepting: Bool) {
  news: Text = if is_accepting { "You've accepted." } else { "Sent to {unit}." }
  toasts.show(news, kind: :success)
  router.push("/")
}

// Proposing terms that the neighbor has accepted makes them the agreement at once.
fn has_accepted(neighbor: Neighbor, terms: Terms) -> Bool {
  neighbor.awaiting is :us and neighbor.situation.open == terms
}

fn starting_terms(neighbor: Neighbor) -> Terms {
  if neighbor.situation.open is some(terms) and not terms.is_empty() { return terms }
  neighbor.situation.agreed
}

view Heading(neighbor: Neighbor) {
  <header>
    <hgroup>
      <h1>
        if neighbor.situation.agreed.is_empty() {
          "Propose a trade to {neighbor.unit}"
        } else {
          "Revise your agreement with {neighbor.unit}"
        }
      </h1>
      <p>"Choose from the hours that each of you has offered."</p>
    </hgroup>
    <EndingButton neighbor={neighbor}/>
  </header>
}

// `even_terms` is none until both sides of the trade are even.
view SendOrCancel(neighbor: Neighbor, even_terms: Terms?) {
  live is_accepting = even_terms is some(terms) and has_accepted(neighbor, terms)

  if @is_accepting {
    <p>"{neighbor.unit} has accepted these hours, so they take effect as soon as you do."</p>
  } else {
    <p class="muted">"Nothing changes until {neighbor.unit} accepts."</p>
  }
  <div class="row">
    <button class="primary" disabled={even_terms is none}>
      if @is_accepting { "Accept" } else { "Send to {neighbor.unit}" }
    </button>
    <button
      type="button"
      class="ghost"
      on.click={
        form.reset()
        router.push("/")
      }
    >
      "Cancel"
    </button>
  </div>
}

view Balance(got: Int, given: Int) {
  <p
    class="alert balance"
    class.success={got == given and got > 0}
    class.warning={got != given}
    role="status"
  >
    if got != given {
      "You get {got.with_noun("hour", "hours")} and give {given}. Add or remove hours until those match."
    } else if got == 0 {
      "Choose some hours to get, and as many to give."
    } else {
      "An even trade: {got.with_noun("hour", "hours")} each."
    }
  </p>
}
