// Where someone stands, and what they've asked for. Get that from `State.residence_of`. Only this
// file, the rules and the claims look inside the row that it's saved as.
import server/store
import ../share/tower { Unit }

pub type Place =
  | nowhere         // They've told the office nothing, or have been turned away or moved out.
  | in_queue        // They're waiting for a manager.
  | assigned(Unit)  // The unit's household hasn't let them in yet.
  | let_in(Unit)    // It has, but they haven't said that they live with it.
  | settled(Unit)   // They're a member of its household.

pub fn Place.unit(self) -> Unit? {
  match self {
    :nowhere | :in_queue => none
    :assigned(unit) | :let_in(unit) | :settled(unit) => unit
  }
}

pub fn Place.is_waiting_for(self, unit: Unit) -> Bool {
  self == :assigned(unit) or self == :let_in(unit)
}

pub data Residence {
  place: Place = :nowhere,

  // The unit that they themselves have told the office. It's kept until they're settled.
  asked_for: Unit? = none,

  // By this, a manager notices even a request that's been changed back.
  request_changes: Int = 0,
}

// A Place with no unit, as it's saved and as the page is sent it. Someone in the queue is `asked`
// if they have a request, and otherwise `sent_back`.
pub type Standing = asked | assigned | let_in | settled | sent_back

pub fn Residence.standing(self) -> Standing? {
  match @place {
    :nowhere => none
    :in_queue => if @asked_for is none { :sent_back } else { :asked }
    :assigned(_) => :assigned
    :let_in(_) => :let_in
    :settled(_) => :settled
  }
}

// ## The saved row

// Its layout is that of earlier releases, in which `unit` is the request of someone who has
// `asked`.
pub data Resident {
  unit: Unit,
  standing: Standing,
  asked_for: Unit? = none,
  request_changes: Int = 0,
}

pub Resident is store.Row { request_changes as "revision" }

// Every row has a unit, even that of someone who is in the queue with none. Nothing reads this one.
const unread_unit: Unit = 101

pub fn Residence.to_row(self) -> Resident? {
  standing = try @standing()
  request_changes = @request_changes
  match @place {
    :assigned(unit) | :let_in(unit) => Resident {
      unit,
      standing,
      asked_for: @asked_for,
      request_changes,
    }
    :settled(unit) => Resident { unit, standing }
    :nowhere | :in_queue => Resident {
      unit: @asked_for else unread_unit,
      standing,
      request_changes,
    }
  }
}

pub fn Resident.to_residence(self) -> Residence {
  Resident { unit, standing, asked_for, request_changes } = self
  match standing {
    :asked => Residence { place: :in_queue, asked_for: unit, request_changes }
    :sent_back => Residence { place: :in_queue, request_changes }
    :assigned => Residence { place: :assigned(unit), asked_for, request_changes }
    :let_in => Residence { place: :let_in(unit), asked_for, request_changes }
    :settled => Residence { place: :settled(unit) }
  }
}

pub proof fn reads_as_saved(saved: Residence) {
  claim saved.to_row()?.to_residence() == match saved.place {
    :nowhere => none
    :settled(_) => some(Residence { place: saved.place })
    else => some(saved)
  }
}

// These two are for the rules and the claims, which judge the rows themselves.
pub fn Resident.is_at(self, unit: Unit, standing: Standing) -> Bool {
  @unit == unit and @standing == standing
}

pub spec fn Resident.is_waiting_for(self, unit: Unit) -> Bool {
  @unit == unit and @standing is :assigned | :let_in
}

pub data ResidentIndexes { settled: store.Index<Unit>, waiting: store.Index<Unit> }

pub ResidentIndexes is store.Indexes<Text, Resident> {
  fn add_keys(edit self, _id: Text, resident: Resident) {
    match resident.standing {
      :settled => @settled.add(resident.unit)
      :assigned | :let_in => @waiting.add(resident.unit)
      :asked | :sent_back => {}
    }
  }
}

pub type Residents = store.Table<Text, Resident, store.InMemory, ResidentIndexes>
