// Ending an agreement, which is proposing terms that have no hours.
import widgets/dialog
import ../../share/terms { Terms }
import ../../src/neighbors { Neighbor }

pub fn has_proposed_ending(neighbor: Neighbor) -> Bool {
  neighbor.awaiting is :us and neighbor.situation.open == Terms {}
}

// It submits the trade's form, so that the note is read and checked as it is for a trade.
pub view EndingButton(neighbor: Neighbor) {
  if has_proposed_ending(neighbor) {
    <button form="trade" name="is_ending" value="true">"Accept ending it"</button>
  } else if not neighbor.situation.agreed.is_empty() {
    <button form="trade" name="is_ending" value="true">"Propose ending it"</button>
  }
}

pub fn confirm_ending(neighbor: Neighbor) -> Bool {
  if has_proposed_ending(neighbor) {
    detail = "{neighbor.unit} has proposed this, so it ends now."
    return await dialog.confirm("End your agreement?", detail, accept: "Accept")
  }

  detail = "It stays in force until {neighbor.unit} accepts too."
  await dialog.confirm("Propose ending your agreement?", detail, accept: "Propose it")
}
