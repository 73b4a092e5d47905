// Says what the household last did with one neighbor, and lets it take that back.
import calls
import icons { Icon }
import widgets/toasts
import ../../src/undo { Undoable }

pub view UndoOffer(undoable: Undoable) {
  live decision = calls.deciding_on(undoable)

  <div class="alert row undo" role="status">
    <p>{describe(undoable)}</p>
    <button
      aria-label="Undo with {undoable.neighbor}"
      on.click={
        await Server.undo.take_back(@decision.seen)
        toasts.show("That's undone.", kind: :success)
      }
    >
      <Icon name={icons.undo_2}/>"Undo"
    </button>
  </div>
}

fn describe(undoable: Undoable) -> Text {
  hours = undoable.terms.for_upstairs.size().with_noun("hour", "hours")
  match (undoable.step, undoable.terms.is_empty()) {
    (:accepted, _) => "You accepted a trade of {hours} each."
    (:proposed, false) => "You proposed a trade of {hours} each."
    (:proposed, true) => "You proposed ending your agreement."
    (:declined, false) => "You declined a trade of {hours} each."
    (:declined, true) => "You declined to end your agreement."
    (:withdrew, false) => "You withdrew from a trade of {hours} each."
    (:withdrew, true) => "You withdrew your proposal to end your agreement."
    (:agreed | :lapsed | :undid, _) => panic("the server offers no Undo for these")
  }
}
