// What two households have said to each other, newest first.
import widgets/dialog
import widgets/relative_time { RelativeTime }
import ../../share/tower { Unit }
import ../../src/neighbors { Entry, Neighbor }
import ./trade_summary { TradeSummary }

pub view HistorySheet(neighbor: Neighbor, on.close) {
  live history = Server.neighbors.history(neighbor.unit)

  <dialog.Sheet side={:right} aria-label="You and {neighbor.unit}" on.close={on.close()}>
    <header class="row">
      <h2>"You and {neighbor.unit}"</h2>
      <button class="ghost end" on.click={on.close()}>"Close"</button>
    </header>
    <p class="muted">"Only your two households can see this."</p>
    if @history is some(entries) {
      if entries.is_empty() {
        <p class="empty">"Neither of you has answered a proposal yet."</p>
      }
      for i, entry in entries key entries.size - i {
        <details class="entry">
          <summary>
            <b>{headline(entry, neighbor.unit)}</b>
            <small class="muted">" " <RelativeTime at={entry.at} is_past={true}/></small>
          </summary>
          if not entry.note.is_blank() { <p class="hello">"“{entry.note}”"</p> }
          if entry.terms.is_empty() {
            <p class="muted">"This was about ending the agreement."</p>
          } else {
            <TradeSummary
              terms={entry.terms}
              our_side={neighbor.our_side}
              neighbor={neighbor.unit}
            />
          }
        </details>
      }
    }
  </dialog.Sheet>
}

fn headline(entry: Entry, neighbor: Unit) -> Text {
  who: Text = if entry.is_ours { "You" } else { "{neighbor}" }
  match (entry.step, entry.terms.is_empty()) {
    (:accepted, _) => "{who} accepted a suggestion"
    (:proposed, false) => "{who} proposed a trade"
    (:proposed, true) => "{who} proposed an end"
    (:agreed, false) => "{who} accepted, and it took effect"
    (:agreed, true) => "{who} accepted, and the agreement ended"
    (:declined, _) => "{who} declined"
    (:withdrew, _) => "{who} withdrew"
    (:lapsed, _) => "{who} changed hours, so the proposal lapsed"
    (:undid, _) => "{who} undid that"
  }
}
