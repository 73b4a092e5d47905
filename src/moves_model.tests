// Compares the server with a plain model of who lives where, and who is waiting to. The model is
// written from NOTES.md. In it, a wait belongs to a household, and so goes when that does.
import calls { Seen }
import server/scenarios { TestClient }
import ../share/tower { Unit }
import ./access { Roster }
import ./helpers/accounts { id_of, joined, signed_in }
import ./helpers/moving { move_away }
import ./main { play }
import ./office
import ./residence { Standing }
import ./residents

type Person = ann | bo | cy | di

table Door | unit: Unit {
  lower    | 1203
  upper    | 1303
}

type Action =
  | ask(Person, Door)
  | assign(Person, Door)
  | let_in(by: Person, newcomer: Person)
  | turn_away(by: Person, newcomer: Person)
  | look(Person)
  | say_yes(Person)  // to what they last looked at
  | say_no(Person, Door)
  | move_out(Person)

type Actions = List<Action> where it.size <= 16

// `waiting` says whether each has been let in.
data ModelHousehold { members: Set<Person>, waiting: Map<Person, Bool> = Map() }

data Model {
  clients: List<TestClient>,
  ids: List<Text>,
  admin: TestClient,
  households: Map<Door, ModelHousehold> = Map(),
  // Someone who has one, and is in no household, is in the queue.
  doors: Map<Person, Door> = Map(),
  // What each has told the office. Only they add to it.
  requests: Map<Person, Door> = Map(),
  looked_at: Map<Person, (Door, Set<Person>)> = Map(),
}

fn Model.household_of(self, person: Person) -> ModelHousehold? {
  @households.get(try @doors.get(person))
}

fn Model.standing(self, person: Person) -> Standing? {
  if not @doors.has(person) { return none }
  queued: Standing = if @requests.has(person) { :asked } else { :sent_back }
  household = @household_of(person) else return queued
  if household.members.has(person) { return :settled }
  is_let_in = household.waiting.get(person) else return queued
  if is_let_in { :let_in } else { :assigned }
}

fn Model.is_in_queue(self, person: Person) -> Bool {
  @standing(person) is some(:asked | :sent_back)
}

fn Model.is_let_in(self, person: Person, door: Door) -> Bool {
  @standing(person) == :let_in and @doors.get(person) == door
}

fn Model.may_answer(self, by: Person, newcomer: Person) -> Bool {
  @household_of(by) is some(it) and it.members.has(by) and it.waiting.has(newcomer)
}

fn Model.remove(edit self, person: Person) {
  door = @doors.swap_remove(person) else return
  if edit @households.get(door) is some(household) {
    _ = household.members.swap_remove(person)
    _ = household.waiting.swap_remove(person)
  }

  @households.retain((_, household) => not household.members.is_empty())
}

fn Model.forget(edit self, person: Person) {
  @remove(person)
  _ = @requests.swap_remove(person)
}

fn Model.queue(edit self, person: Person, door: Door) {
  @remove(person)
  @doors[person] = door
}

fn Model.act(edit self, action: Action) {
  match action {
    :ask(person, door) => {
      reply = @clients[Int(person)].post_call(Server.residents.ask_for(door.unit))
      if works(reply, @standing(person) != :settled) {
        @queue(person, door)
        @requests[person] = door
      }
    }
    :assign(person, door) => {
      reply = @admin.post_call(Server.office.assign(@ids[Int(person)], door.unit))
      is_member = @standing(person) == :settled
      _ = works(reply, not is_member or @doors[person] == door)
      if is_member or @is_let_in(person, door) { return }
      @queue(person, door)
      if @households.has(door) {
        @households[door].waiting[person] = false
      } else {
        @households[door] = ModelHousehold { members: Set.of([person]) }
      }
    }
    :let_in(by, newcomer) => {
      reply = @clients[Int(by)].post_call(Server.residents.let_in(@ids[Int(newcomer)]))
      if works(reply, @may_answer(by, newcomer)) {
        @households[@doors[by]].waiting[newcomer] = true
      }
    }
    :turn_away(by, newcomer) => {
      reply = @clients[Int(by)].post_call(Server.residents.turn_away(@ids[Int(newcomer)]))
      if works(reply, @may_answer(by, newcomer)) { @forget(newcomer) }
    }
    :look(person) => if @standing(person) == :let_in {
      @looked_at[person] = (@doors[person], @households[@doors[person]].members)
    }
    :say_yes(person) => {
      (door, members) = copy @looked_at.get(person) else return
      member_ids = members.keys().map(it => copy @ids[Int(it)]).sorted()
      seen = Seen.of(Roster { unit: door.unit, member_ids })
      reply = @clients[Int(person)].post_call(Server.residents.say_yes(seen))
      if works(reply, @is_let_in(person, door) and @households[door].members == members) {
        @queue(person, door)
        @households[door].members.add(person)
      }
    }
    :say_no(person, door) => {
      reply = @clients[Int(person)].post_call(Server.residents.say_no(door.unit))
      if works(reply, @is_let_in(person, door)) { @queue(person, door) }
    }
    :move_out(person) => if @standing(person) is some(:assigned | :let_in | :settled) {
      move_away(person.name)
      @forget(person)
    }
  }
}

fn works(reply: scenarios.Reply, should: Bool) -> Bool {
  expect if should { reply.status() == 200 } else { 400 <= reply.status() < 500 }
  should
}

fn Model.compare(self, person: Person) {
  client = @clients[Int(person)]
  me = client.send(Server.residents.me())
  shown = if @is_in_queue(person) { @requests.get(person) } else { @doors.get(person) }
  expect me.unit == shown?.unit and me.standing == @standing(person)
  for door in Door.all {
    if @is_let_in(person, door) {
      expect Set.of(client.send(Server.residents.hosts(door.unit)).members.map(it => it.email))
        == Set.of(@households[door].members.keys().map(it => Text("{it.name}@example.com")))
    } else {
      expect client.send(Server.residents.hosts(door.unit)) fails e and e.kind is :not_found
    }
  }

  if @standing(person) != :settled { return }
  expect Set.of(
    client.send(Server.residents.newcomers()).map(it => (it.contact.name, it.is_let_in))
  )
    == Set.of(
      @households[@doors[person]].waiting.map((it, is_let_in) => (Text(it.name), is_let_in))
    )
}

fn Model.compare_queue(self) {
  applicants = @admin.send(Server.office.directory()).applicants
  expect applicants.filter(it => it.is_in_queue).map(it => (it.name, it.asked_for))
    == Person.all.filter(it => @is_in_queue(it)).map(it => (Text(it.name), @requests.get(it)?.unit))
}

// Ann lives in the lower unit, the others are waiting there, and Cy and Di have been let in. Bo and
// Cy had asked for the upper one.
const opening: List<Action> = [
  :ask(:bo, :upper),
  :ask(:cy, :upper),
  :assign(:ann, :lower),
  :assign(:bo, :lower),
  :assign(:cy, :lower),
  :assign(:di, :lower),
  :let_in(:ann, :cy),
  :let_in(:ann, :di),
  :look(:cy),
  :look(:di),
]

test "who lives where, and who is shown whom, follow a plain model" (actions: Actions)
    with scenarios {
  set_time_limit(2m)
  play(() => {
    (clients, admin) = (Person.all.map(it => joined(it.name)), signed_in("admin"))
    var model = Model { clients, ids: Person.all.map(it => id_of(admin, it.name)), admin }
    for action in opening { model.act(action) }
    for action in actions {
      model.act(action)
      for person in Person.all { model.compare(person) }
      model.compare_queue()
    }
  })
}
