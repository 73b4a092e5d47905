// Compares the server with a plain model of three households, one above another. The model is
// written from NOTES.md, and takes only the app's suggestions from the server.
import calls { Seen }
import server/scenarios { Checkpoint, TestClient, checkpoint, kill, start, wait }
import ../share/marks { Marks }
import ../share/terms { Share, Terms }
import ../share/tower { Unit }
import ../share/week { Hour }
import ./helpers/moving { move_away }
import ./helpers/trading {
  accepts, declines, household, looks_at, proposes, set_marks, undoable_with,
}
import ./main { play }
import ./neighbors { Awaiting, Notice }
import ./talks { Step }
import ./undo { Undoable }

table Floor | unit: Unit {
  top       | 1303
  middle    | 1203
  bottom    | 1103
}

// Who acts, and toward whom.
table Way     | from: Floor | to: Floor | pair: Size {
  top_down    | :top        | :middle   | 0
  middle_up   | :middle     | :top      | 0
  middle_down | :middle     | :bottom   | 1
  bottom_up   | :bottom     | :middle   | 1
}

// The hours in which both households would keep quiet. An end has none.
type Offer = early | both | end

table Offer.hours(self) -> Set<Hour> {
  :early => Set.of([8])
  :both  => Set.of([8, 9])
  :end   => Set()
}

type Action =
  | accept(Way)
  | decline(Way)
  | propose(Way, Offer)
  | undo(Way)
  | offer(Floor, Offer)
  | move(Floor)
  | dismiss(Way)
  | six_minutes
  | half_a_day
  | crash

type Actions = List<Action> where it.size <= 14

data Entry { by: Floor, step: Step, terms: Terms }

// How things stood just before the newest step, and how long ago that was.
data Earlier { open: (Floor, Terms)?, turned_down: List<Terms>, minutes: Int = 0 }

data ModelPair {
  agreed: Terms = Terms {},
  open: (Floor, Terms)? = none,
  turned_down: List<Terms> = [],
  history: List<Entry> = [],
  earlier: Earlier? = none,

  // For each household that's been mailed and hasn't answered, the hours since then.
  mailed: Map<Floor, Int> = Map(),
}

data ModelHome {
  name: Text,
  client: TestClient,
  offered: Offer = :both,
  mails: Int = 0,
  notices: Set<Unit> = Set(),
}

data Model { homes: List<ModelHome>, pairs: List<ModelPair> = [ModelPair {}, ModelPair {}] }

fn terms_of(offer: Offer) -> Terms {
  share = Share { quiet: offer.hours() }
  Terms { for_upstairs: share, for_downstairs: share }
}

fn marks_for(offer: Offer) -> Marks {
  Marks { need_quiet: Set.of([8, 9]), can_keep_quiet: offer.hours() }
}

fn new_home(name: Str, floor: Floor) -> ModelHome {
  ModelHome { name, client: household(name, floor.unit, marks_for(:both)) }
}

fn Model.is_offered(self, way: Way, terms: Terms) -> Bool {
  (upper, lower) = (@homes[way.pair].offered, @homes[way.pair + 1].offered)
  terms.for_upstairs.quiet.all(hour => lower.hours().has(hour))
    and terms.for_downstairs.quiet.all(hour => upper.hours().has(hour))
}

fn Model.remember(edit self, way: Way) {
  edit pair = @pairs[way.pair]
  pair.earlier = Earlier { open: pair.open, turned_down: pair.turned_down }
}

fn Model.say_yes(edit self, way: Way, step: Step, terms: Terms) {
  edit pair = @pairs[way.pair]
  is_second = pair.open == (way.to, terms)
  pair.history.push(Entry { by: way.from, step: if is_second { :agreed } else { step }, terms })
  pair.open = if is_second { none } else { (way.from, terms) }
  if is_second { pair.turned_down.push(replace(edit pair.agreed, terms)) }

  _ = pair.mailed.swap_remove(way.from)
  if (pair.mailed.get(way.to) else 24) >= 24 {
    pair.mailed[way.to] = 0
    @homes[Int(way.to)].mails += 1
  }
}

fn Model.answer(edit self, way: Way, is_yes: Bool) {
  (client, unit) = (copy @homes[Int(way.from)].client, way.to.unit)
  terms = looks_at(client, unit).situation.open else {
    expect accepts(client, unit) fails e and e.message == "There's no proposal to answer."
    expect declines(client, unit) fails e and e.message == "There's no proposal to answer."
    return
  }

  is_own = @pairs[way.pair].open?.0 == way.from
  if is_yes {
    accepts(client, unit)
    if is_own { return }
    @remember(way)
    @say_yes(way, :accepted, terms)
    return
  }

  declines(client, unit)
  @remember(way)
  edit pair = @pairs[way.pair]
  pair.history.push(Entry { by: way.from, step: if is_own { :withdrew } else { :declined }, terms })
  pair.open = none
  pair.turned_down.push(terms)
  _ = pair.mailed.swap_remove(way.from)
}

fn Model.propose(edit self, way: Way, terms: Terms) {
  client = copy @homes[Int(way.from)].client
  if terms == @pairs[way.pair].agreed or not @is_offered(way, terms) {
    expect proposes(client, way.to.unit, terms) fails e and e.kind is :invalid
    return
  }

  @remember(way)
  proposes(client, way.to.unit, terms)
  @say_yes(way, :proposed, terms)
}

fn Model.can_undo(self, way: Way) -> Bool {
  pair = @pairs[way.pair]
  newest = pair.history.last() else return false
  earlier = pair.earlier else return false
  newest.by == way.from
    and newest.step is not (:agreed | :lapsed | :undid)
    and earlier.minutes < 10
    and (earlier.open is not some((_, terms)) or @is_offered(way, terms))
}

// This asks to undo the newest step, whether or not there's a button for it.
fn Model.undo(edit self, way: Way) {
  (client, neighbor) = (copy @homes[Int(way.from)].client, way.to.unit)
  newest = client.send(Server.neighbors.history(neighbor)).first() else return
  call = Server.undo.take_back(Seen.of(Undoable {
    neighbor,
    at: newest.at,
    step: newest.step,
    terms: newest.terms,
  }))

  if not @can_undo(way) {
    expect client.send(call) fails e and e.kind is :invalid
    return
  }

  client.send(call)
  edit pair = @pairs[way.pair]
  earlier = pair.earlier.take() else panic("there's a step to undo")
  pair.history.push(Entry { by: way.from, step: :undid, terms: newest.terms })
  pair.open = earlier.open
  pair.turned_down = earlier.turned_down
}

// This leaves out the 10 seconds after each action, which never add up to four minutes.
fn Model.pass_time(edit self, minutes: Int) {
  wait(1m * minutes)
  for edit pair in @pairs {
    for _, edit hours in pair.mailed { hours += minutes / 60 }
    if edit pair.earlier is some(earlier) { earlier.minutes += minutes }
  }
}

fn Model.offer(edit self, floor: Floor, offer: Offer) {
  set_marks(@homes[Int(floor)].client, marks_for(offer))
  @homes[Int(floor)].offered = offer
  for way in Way.all.filter(it => it.from == floor) {
    (_, terms) = copy @pairs[way.pair].open else continue
    if @is_offered(way, terms) { continue }
    @pairs[way.pair].open = none
    @pairs[way.pair].history.push(Entry { by: floor, step: :lapsed, terms })
  }
}

fn Model.move(edit self, floor: Floor) {
  name = copy @homes[Int(floor)].name
  move_away(name)
  @homes[Int(floor)] = new_home("{name}x", floor)
  for way in Way.all.filter(it => it.from == floor) {
    if not @pairs[way.pair].agreed.is_empty() {
      @homes[Int(way.to)].mails += 1
      @homes[Int(way.to)].notices.add(floor.unit)
    }

    @pairs[way.pair] = ModelPair {}
  }
}

fn notice_for(home: ModelHome, way: Way) -> Notice? {
  (try home.client.send(Server.neighbors.home())).notices.first_where(it => it.unit == way.to.unit)
}

fn Model.dismiss(edit self, way: Way) {
  edit home = @homes[Int(way.from)]
  notice = notice_for(home, way) else return
  home.client.send(Server.neighbors.dismiss(Seen.of(notice)))
  _ = home.notices.swap_remove(way.to.unit)
}

fn Model.act(edit self, action: Action) {
  match action {
    :accept(way) => @answer(way, is_yes: true)
    :decline(way) => @answer(way, is_yes: false)
    :propose(way, offer) => @propose(way, terms_of(offer))
    :undo(way) => @undo(way)
    :offer(floor, offer) => @offer(floor, offer)
    :move(floor) => @move(floor)
    :dismiss(way) => @dismiss(way)
    :six_minutes => @pass_time(6)
    :half_a_day => @pass_time(12 * 60)
    :crash => {
      kill()
      start([])
    }
  }
}

fn Model.compare(self, way: Way, since: Checkpoint) {
  (home, pair) = (@homes[Int(way.from)], @pairs[way.pair])
  shown = looks_at(home.client, way.to.unit)
  expect shown.situation.agreed == pair.agreed
  expect (notice_for(home, way) is not none) == home.notices.has(way.to.unit)
  expect (undoable_with(home.client, way.to.unit) is not none) == @can_undo(way)
  if pair.open is some((by, terms)) {
    expect shown.situation.open == terms
    expect shown.awaiting == if by == way.from { Awaiting.them } else { Awaiting.us }
  } else {
    expect shown.awaiting is :both
    if shown.situation.open is some(suggested) {
      expect pair.agreed.is_empty() and @is_offered(way, suggested)
      expect not pair.turned_down.has(suggested)
    }
  }

  history = home.client.send(Server.neighbors.history(way.to.unit)).reversed()
  expect history.map(it => Entry {
    by: if it.is_ours { way.from } else { way.to },
    step: it.step,
    terms: it.terms,
  }) == pair.history

  expect since.outgoing_calls("MAIL {home.name}@example.com")
      .count(mail => mail.contains("A neighbor has something"))
    == home.mails
}

fn follows_the_model(actions: [Action]) {
  play(() => {
    since = checkpoint()
    var model = Model { homes: Floor.all.map(floor => new_home(floor.name, floor)) }
    for action in actions {
      model.act(action)
      wait(10s)  // for the mail
      for way in Way.all { model.compare(way, since) }
    }
  })
}

test "three households' trades and mail follow a plain model" (actions: Actions) with scenarios {
  set_time_limit(2m)
  follows_the_model(actions)
}

// Generated steps seldom get as far as a move that ends two agreements.
test "a move follows the model at every stage of both pairs' talks" with scenarios {
  set_time_limit(2m)
  above: List<Action> = [
    :propose(:top_down, :both),
    :accept(:middle_up),
    :propose(:middle_up, :end),
    :accept(:top_down),
  ]
  below: List<Action> = [:propose(:bottom_up, :early), :accept(:middle_down)]
  follows_the_model(above[..each(0..=4)] + below[..each(0, 2)] + [Action.move(each(Floor.all))])
}

// Generated steps seldom undo one that replaced a proposal, or do so after something else.
test "an undo follows the model, whatever comes between it and the step" with scenarios {
  set_time_limit(2m)
  step: Action = each(
    :decline(:middle_up),
    :decline(:top_down),
    :propose(:middle_up, :early),
    :accept(:middle_up),
  )

  between: Action = each(:six_minutes, :offer(:top, :early), :decline(:middle_down), :crash)
  undos: List<Action> = [:undo(:top_down), :undo(:middle_up)]
  follows_the_model([Action.propose(:top_down, :both), step, :six_minutes, between] + undos + undos)
}
