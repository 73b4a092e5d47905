// How a scene marks hours and takes steps. Each `unit` is that of the member's neighbor.
import calls { Edit, Seen }
import test_tabs { css }
import server/scenarios { TestClient }
import ../../share/marks { Marks }
import ../../share/terms { Terms }
import ../../share/tower { Unit }
import ../households { Profile }
import ../neighbors { Entry, Home, Neighbor, Situation }
import ../talks { Note }
import ../trades
import ../undo { Undoable }
import ./moving { moved_in, unit_of }

pub fn set_marks(member: TestClient, marks: Marks) {
  was = member.send(Server.households.profile())
  _ = member.send(Server.households.save(Edit.of(was, Profile { ..was, marks })))
}

// Has someone move into an empty unit, and mark these hours.
pub fn household(name: Str, unit: Unit, marks: Marks) -> TestClient {
  member = moved_in(name, unit)
  set_marks(member, marks)
  member
}

pub fn looks_at(member: TestClient, unit: Unit) -> Neighbor {
  member.send(Server.neighbors.one(unit))
}

pub fn sees(member: TestClient, unit: Unit) -> Seen<Situation> {
  Seen.of(looks_at(member, unit).situation)
}

pub fn agreed(member: TestClient, unit: Unit) -> Terms { looks_at(member, unit).situation.agreed }

pub fn open(member: TestClient, unit: Unit) -> Terms? { looks_at(member, unit).situation.open }

pub fn accepts(member: TestClient, unit: Unit) {
  member.send(Server.trades.accept(sees(member, unit)))
}

pub fn declines(member: TestClient, unit: Unit) {
  member.send(Server.trades.decline(sees(member, unit)))
}

pub fn proposes(member: TestClient, unit: Unit, terms: Terms, note: Note = "") {
  member.send(Server.trades.propose(sees(member, unit), terms, note))
}

pub fn agree_on(terms: Terms, proposer: TestClient, neighbor: TestClient) {
  proposes(proposer, unit_of(neighbor), terms)
  accepts(neighbor, unit_of(proposer))
}

pub fn undoable_with(member: TestClient, unit: Unit) -> Undoable? {
  member.send(Server.undo.available()).first_where(it => it.neighbor == unit)
}

pub fn sees_undo(member: TestClient, unit: Unit) -> Seen<Undoable> {
  Seen.of(undoable_with(member, unit) else panic("there's no Undo"))
}

pub fn undoes(member: TestClient, unit: Unit) {
  member.send(Server.undo.take_back(sees_undo(member, unit)))
}

// The lines of the history as the page shows them, newest first.
pub fn headlines(member: TestClient, unit: Unit) -> List<Text> {
  tab = member.open_tab("/")
  tab.click("History with {unit}")
  tab.texts(css(".entry summary b"))
}

// All that the server tells a neighbor of Bo's.
pub fn all_shown_of_bo(member: TestClient) -> (Home?, Neighbor, List<Entry>) {
  (
    member.send(Server.neighbors.home()),
    member.send(Server.neighbors.one(1303)),
    member.send(Server.neighbors.history(1303)),
  )
}
