// How a scene moves people in and out.
import calls { Seen }
import server/scenarios { TestClient }
import ../../share/tower { Unit }
import ../access { Roster }
import ../office { Occupant }
import ../residence { Standing }
import ../residents
import ./accounts { id_of, joined, signed_in }

pub fn asking(name: Str, unit: Unit) -> TestClient {
  applicant = joined(name)
  applicant.send(Server.residents.ask_for(unit))
  applicant
}

pub fn assigns(manager: TestClient, name: Str, unit: Unit) -> Standing {
  manager.send(Server.office.assign(id_of(manager, name), unit))
}

// Has someone join, and the admin assign them to `unit`.
pub fn moved_in(name: Str, unit: Unit) -> TestClient {
  resident = joined(name)
  _ = assigns(signed_in("admin"), name, unit)
  resident
}

pub fn lets_in(member: TestClient, name: Str) {
  member.send(Server.residents.let_in(id_of(signed_in("admin"), name)))
}

pub fn turns_away(member: TestClient, name: Str) {
  member.send(Server.residents.turn_away(id_of(signed_in("admin"), name)))
}

// Has someone assigned to the unit of `member`, who lets them in. They have yet to answer.
pub fn let_in_by(name: Str, member: TestClient) -> TestClient {
  newcomer = moved_in(name, unit_of(member))
  lets_in(member, name)
  newcomer
}

pub fn sees_hosts(newcomer: TestClient) -> Seen<Roster> {
  Seen.of(newcomer.send(Server.residents.hosts(unit_of(newcomer))).roster)
}

// Has someone move in with `member`, once both have said yes.
pub fn housemate(name: Str, member: TestClient) -> TestClient {
  newcomer = let_in_by(name, member)
  newcomer.send(Server.residents.say_yes(sees_hosts(newcomer)))
  newcomer
}

pub fn as_listed(name: Str) -> Seen<Occupant> {
  occupants = signed_in("admin").send(Server.office.directory()).occupants
  Seen.of(occupants.first_where(it => it.name == name) else panic("not listed"))
}

pub fn move_away(name: Str) {
  signed_in("admin").send(Server.office.move_out(as_listed(name)))
}

pub fn unit_of(resident: TestClient) -> Unit {
  resident.send(Server.residents.me()).unit else panic("no unit")
}

pub fn standing_of(resident: TestClient) -> Standing? {
  resident.send(Server.residents.me()).standing
}

pub fn names_in_queue() -> List<Text> {
  applicants = signed_in("admin").send(Server.office.directory()).applicants
  applicants.filter(it => it.is_in_queue).map(it => it.name)
}
