// The first screen is a slice of the tower: the household, and the units above and below it.
import calls
import locale
import ../../share/week
import ../../src/neighbors { Beyond, Home, Notice }
import ../../src/residents
import ../../src/undo { Undoable }
import ./agreed_week { AgreedWeek, RightNow }
import ./layout { Shell }
import ./neighbor_room { NeighborRoom }
import ./newcomers { Newcomers }
import ./practice { UntroubledHours }
import ./undo_offer { UndoOffer }
import ./welcome { Welcome }

view HomeScreen() at "/" in Shell {
  live me = await Server.residents.me()
  live home = await Server.neighbors.home()
  live undoable = await Server.undo.available()

  if @home is some(home) {
    <h1 class="sr-only">"Unit {home.unit}"</h1>
    for notice in home.notices { <MoveNotice notice={notice}/> }
    if home.has_newcomers { <Newcomers/> }
    <div class="home">
      <div class="slice">
        <Room beyond={home.above} home={home} undoable={@undoable} class="room above"/>
        <OurRoom home={home}/>
        <Room beyond={home.below} home={home} undoable={@undoable} class="room below"/>
      </div>
      <AgreedWeek home={home}/>
    </div>
  } else {
    <Welcome me={@me}/>
  }
}

view MoveNotice(notice: Notice) {
  live decision = calls.deciding_on(notice)

  <div class="alert warning row notice" role="status">
    <p>
      "Your agreement with {notice.unit} ended on {locale.date(week.date_at(notice.at), :long)}, because that household moved out."
    </p>
    <button
      aria-label="Dismiss the notice about {notice.unit}"
      on.click={await Server.neighbors.dismiss(@decision.seen)}
    >
      "Dismiss for all of us"
    </button>
  </div>
}

view Room(beyond: Beyond, home: Home, undoable: List<Undoable>, ...article) {
  if beyond is :no_unit { return }

  <article class.unlit={beyond is :empty(_)} ...>
    if beyond is :empty(unit) {
      <p>"Nobody in {unit} has joined yet. They'll appear here when they do."</p>
    }
    if beyond is :lived_in(neighbor) {
      <NeighborRoom neighbor={neighbor} home={home}/>
      for step in undoable if step.neighbor == neighbor.unit { <UndoOffer undoable={step}/> }
    }
  </article>
}

view OurRoom(home: Home) {
  <article class="room ours">
    <hgroup>
      <h2>"Your home, {home.unit}"</h2>
      <p>{locale.list(home.names)}</p>
    </hgroup>
    if home.marks.is_empty() {
      <div class="row">
        <p>"Start by saying when you need quiet, and what you could offer."</p>
        <a class="button primary end" href="/hours">"Mark your hours"</a>
      </div>
    }
    <UntroubledHours home={home}/>
    <RightNow home={home}/>
  </article>
}
