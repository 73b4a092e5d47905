// Where someone stands, and what they've asked for. Get that from `State.residence_of`. Only this
// file, the rules and the claims look inside the row that it's saved as.
import server/store
import ../share/tower { Unit }

pub type Place =
  | nowhere         // They've told the office nothing, or have been turned away or moved out.
  | in_queue        // They're waiting for a manager.
  | assigned(Unit)  // The unit's household hasn't let them in yet.
  | let_in(Unit)    // It has, but they haven't said that they live with it.
  | settled(Unit)   // They're a member of its household.

pub fn Place.unit(self) -> Unit? {
  match self {
    :nowhere | :in_queue => none
    :assigned(unit) | :let_in(unit) | :settled(unit) => unit
  }
}

pub fn Place.is_waiting_for(self, unit: Unit) -> Bool {
  self == :assigned(unit) or self == :let_in(unit)
}

pub data Residence {
  place: Place = :nowhere,

  // The unit that they themselves have told the office. It's kept until they're settled.
  asked_for: Unit? = none,

  // By this, a manager notices even a request that's been changed back.
  request_changes: Int = 0,
}

// A Place with no unit, as it's saved and as the page is sent it. Someone in the queue is `asked`
// if they have a request, and otherwise `sent_back`.
pub type Standing = asked | assigned | let_in | settled | sent_back

pub fn Residence.standing(self) -> Standing? {
  match @place {
    :nowhere => none
    :in_queue => if @asked_for is none { :sent_back } else { :asked }
    :assigned(_) => :assigned
    :let_in(_) => :let_in
    :settled(_) => :settled
  }
}

// ## The saved row

// Its layout is that of earlier releases, in which `unit` is the request of someone who has
// `asked`.
pub data Resident {
  unit: Unit,
  standing: Standing,
  asked_for: Unit? = none,
  request_changes: Int = 0,
}

pub Resident is store.Row { request_changes as "revision" }

// Every row has a unit, even that of someone who is in the queue with none. This one means nothing.
const filler_unit: Unit = 101

pub fn Residence.to_row(self) -> Resident? {
  Residence { place, asked_for, request_changes } = self
  standing = try @standing()
  match place {
    :nowhere | :in_queue => Resident { unit: asked_for else filler_unit, standing, request_changes }
    :assigned(unit) | :let_in(unit) => Resident { unit, standing, asked_for, request_changes }
    :settled(unit) => Resident { unit, standing }
  }
}

// `has_household` says whether anyone lives in the row's unit.
pub fn Resident.to_residence(self, has_household: Bool) -> Residence {
  Resident { unit, standing, asked_for, request_changes } = @mended(has_household)
  match standing {
    :asked => Residence { place: :in_queue, asked_for: unit, request_changes }
    :sent_back => Residence { place: :in_queue, request_changes }
    :assigned => Residence { place: :assigned(unit), asked_for, request_changes }
    :let_in => Residence { place: :let_in(unit), asked_for, request_changes }
    :settled => Residence { place: :settled(unit) }
  }
}

pub proof fn reads_as_saved(saved: Residence) {
  claim saved.to_row()?.to_residence(has_household: true) == match saved.place {
    :nowhere => none
    :settled(_) => some(Residence { place: saved.place })
    else => some(saved)
  }
}

pub fn Resident.home(self) -> Unit? {
  if @standing is :settled { @unit } else { none }
}

// These two are for the rules and the claims, which judge the rows themselves.
pub fn Resident.is_at(self, unit: Unit, standing: Standing) -> Bool {
  @unit == unit and @standing == standing
}

pub fn Resident.is_waiting_for(self, unit: Unit) -> Bool {
  @unit == unit and @standing is :assigned | :let_in
}

pub data ResidentIndexes { settled: store.Index<Unit>, waiting: store.Index<Unit> }

pub ResidentIndexes is store.Indexes<Text, Resident> {
  fn add_keys(edit self, _id: Text, resident: Resident) {
    match resident.standing {
      :settled => @settled.add(resident.unit)
      :assigned | :let_in => @waiting.add(resident.unit)
      :asked | :sent_back => {}
    }
  }
}

pub type Residents = store.Table<Text, Resident, store.InMemory, ResidentIndexes>

// Everyone who is waiting on `unit` goes back to the queue, and keeps their request.
pub fn send_back(edit residents: Residents, unit: Unit, has_household: Bool) {
  claim every id: Text {
    residents.row(id)
      == if (old residents).row(id) is some(was) and was.is_waiting_for(unit) {
        some(was.back_in_queue(has_household))
      } else {
        (old residents).row(id)
      }
  }

  claim residents.count_by(it => it.waiting, unit) == 0

  ids = residents.all_with_key(it => it.waiting, unit).keys()
  for done, id in ids {
    invariant every other: Text {
      residents.row(other)
        == if (old residents).row(other) is some(was) and ids[..done].has(other) {
          some(was.back_in_queue(has_household))
        } else {
          (old residents).row(other)
        }
    }

    _ = residents.update(id, it => { it = it.back_in_queue(has_household) })
  }
}

fn Resident.back_in_queue(self, has_household: Bool) -> Resident {
  Residence { ..@to_residence(has_household), place: :in_queue }.to_row()
    else panic("someone in the queue has a row")
}

// ## Old data

// Earlier releases left people waiting on a household that had gone, and showed them in the
// office's queue with its unit. They stay there, and that unit counts as their request.
fn Resident.mended(self, has_household: Bool) -> Resident {
  is_left_waiting = @standing is :assigned | :let_in and not has_household
  if is_left_waiting { Resident { ..self, standing: :asked } } else { self }
}

// Saves such rows as they're read, before a new household would make them seem to wait for it.
// Nobody else waits on an empty unit.
pub fn mend_old_rows(edit residents: Residents, empty_unit: Unit) {
  send_back(edit residents, empty_unit, has_household: false)
}
