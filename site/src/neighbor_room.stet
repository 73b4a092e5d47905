// One neighbor on the first screen: who they are, what's agreed, and what there is to answer.
import calls
import icons { Icon }
import locale
import widgets/toasts
import ../../share/marks { Marks }
import ../../share/terms { Terms }
import ../../share/tower { Unit }
import ../../share/week { describe }
import ../../src/neighbors { Home, Neighbor }
import ../../src/trades
import ./cautions { AgreementCautions, ProposalCautions }
import ./history_sheet { HistorySheet }
import ./mark_styles { MarkIcon }
import ./neighborhood { direction_of }
import ./trade_summary { TradeSummary }

pub view NeighborRoom(neighbor: Neighbor, home: Home) {
  live agreed = neighbor.situation.agreed
  live decision = calls.deciding_on(neighbor.situation)
  var is_showing_history = false

  <header class="row">
    <hgroup>
      <h2>
        "{if direction_of(neighbor) is :above { "Upstairs" } else { "Downstairs" }}, {neighbor.unit}"
      </h2>
      <p>{locale.list(neighbor.names)}</p>
    </hgroup>
    <button
      class="ghost small end"
      aria-label="History with {neighbor.unit}"
      on.click={@is_showing_history = true}
    >
      <Icon name={icons.history}/>"History"
    </button>
  </header>
  if @is_showing_history {
    <HistorySheet neighbor={neighbor} on.close={@is_showing_history = false}/>
  }
  if not neighbor.introduction.is_blank() { <p class="hello">"“{neighbor.introduction}”"</p> }
  if neighbor.marks.has_wishes() { <Wishes marks={neighbor.marks}/> }
  if not @agreed.is_empty() { <Agreement neighbor={neighbor} home={home}/> }
  if neighbor.situation.open is some(terms) {
    <OpenProposal
      neighbor={neighbor}
      home={home}
      terms={terms}
      on.accept={
        await Server.trades.accept(@decision.seen)
        toasts.show("You've accepted.", kind: :success)
      }
      on.decline={await Server.trades.decline(@decision.seen)}
    />
  } else if @agreed.is_empty() {
    <p class="muted">{why_no_trade(neighbor, home.marks)}</p>
    if not home.marks.is_empty() and not neighbor.marks.is_empty() {
      <div class="row"><ProposeLink unit={neighbor.unit} label="Propose your own"/></div>
    }
  } else {
    <div class="row"><ProposeLink unit={neighbor.unit} label="Propose a change"/></div>
  }
}

view Wishes(marks: Marks) {
  <div class="beside-swatch wishes">
    <MarkIcon mark={:wish}/>
    <p>
      "They'd like to practice {marks.daily_number.with_noun("hour", "hours")} a day, within these times: {describe(marks.wishes).join("; ")}."
    </p>
  </div>
}

view Agreement(neighbor: Neighbor, home: Home) {
  live terms = neighbor.situation.agreed

  <div class="stack agreement">
    <h3><span class="status success">"Your agreement, every week"</span></h3>
    <TradeSummary terms={@terms} our_side={neighbor.our_side} neighbor={neighbor.unit}/>
    <AgreementCautions home={home} neighbor={neighbor}/>
    if not @terms.share(neighbor.our_side.other()).is_offered_by(home.marks) {
      <p class="alert warning caution">
        "Your hours no longer offer all of this. It still stands until you both accept a change."
      </p>
    }
  </div>
}

view OpenProposal(neighbor: Neighbor, home: Home, terms: Terms, on.accept, on.decline) {
  <div class="stack proposal" class.our-turn={neighbor.awaiting is not :them}>
    <header class="row">
      <h3>{title_of(neighbor, terms)}</h3>
      match neighbor.awaiting {
        :both => <span class="badge end">"Neither has answered"</span>
        :us => <span class="badge warning end">"{neighbor.unit} has accepted"</span>
        :them => <span class="badge end">"Waiting for {neighbor.unit}"</span>
      }
    </header>
    if not neighbor.note.is_blank() { <p class="hello">"“{neighbor.note}”"</p> }
    if not terms.is_empty() {
      <TradeSummary terms={terms} our_side={neighbor.our_side} neighbor={neighbor.unit}/>
    }
    <ProposalCautions home={home} neighbor={neighbor} terms={terms}/>
    if not neighbor.situation.agreed.is_empty() {
      <p class="muted">"Your agreement stands as it is unless you both accept this."</p>
    }
    <div class="row">
      if neighbor.awaiting is :them {
        <button aria-label="Withdraw from {neighbor.unit}" on.click={await on.decline()}>
          "Withdraw"
        </button>
      } else {
        <button
          class="primary"
          aria-label="Accept with {neighbor.unit}"
          on.click={await on.accept()}
        >
          "Accept"
        </button>
        <button aria-label="Decline with {neighbor.unit}" on.click={await on.decline()}>
          "Decline"
        </button>
      }
      <ProposeLink unit={neighbor.unit} label="Choose other hours"/>
    </div>
  </div>
}

view ProposeLink(unit: Unit, label: Str) {
  <a class="button" href="/propose/{unit}" aria-label="{label} with {unit}">{label}</a>
}

fn title_of(neighbor: Neighbor, terms: Terms) -> Str {
  if terms.is_empty() { return "A proposal to end your agreement" }
  if not neighbor.situation.agreed.is_empty() { return "A proposed revision" }
  if neighbor.awaiting is :both { "A trade you might both like" } else { "A proposed trade" }
}

fn why_no_trade(neighbor: Neighbor, our_marks: Marks) -> Str {
  if our_marks.is_empty() {
    return "Once you've marked your hours, we'll look for a trade."
  }

  if neighbor.marks.is_empty() {
    return "They haven't marked their hours yet. A trade will appear here once one fits."
  }

  "We have no trade to suggest. Offering more hours may turn one up."
}
