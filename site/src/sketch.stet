// A trade that's still being put together, so its two sides may not be equal yet.
import ../../share/marks { Marks }
import ../../share/terms { Share, Side, Terms }
import ../../share/week { Hour }
import ./trade_summary { Part }

// It has a field for each Part, and not a Map, which a draft wouldn't keep through a reload.
pub data Sketch {
  our_quiet: Set<Hour> = Set(),
  our_practice: Set<Hour> = Set(),
  their_quiet: Set<Hour> = Set(),
  their_practice: Set<Hour> = Set(),
}

fn Sketch.filled_by(hours_for: fn(Part) -> Set<Hour>) -> Sketch {
  Sketch {
    our_quiet: hours_for(:our_quiet),
    our_practice: hours_for(:our_practice),
    their_quiet: hours_for(:their_quiet),
    their_practice: hours_for(:their_practice),
  }
}

pub fn Sketch.of(terms: Terms, our_side: Side) -> Sketch {
  Sketch.filled_by(part => part.hours(terms, our_side))
}

// Every hour that the giving household has offered for each part.
pub fn Sketch.of_offers(ours: Marks, theirs: Marks) -> Sketch {
  Sketch {
    our_quiet: theirs.can_keep_quiet,
    our_practice: theirs.noise_is_fine,
    their_quiet: ours.can_keep_quiet,
    their_practice: ours.noise_is_fine,
  }
}

pub fn Sketch.hours(self, part: Part) -> Set<Hour> {
  match part {
    :our_quiet => @our_quiet
    :our_practice => @our_practice
    :their_quiet => @their_quiet
    :their_practice => @their_practice
  }
}

pub fn Sketch.set(edit self, part: Part, hours: Set<Hour>, is_on: Bool) {
  changed = if is_on { @hours(part).union(hours) } else { @hours(part).difference(hours) }
  self = Sketch.filled_by(other => if other == part { changed } else { @hours(other) })
}

pub fn Sketch.within(self, offers: Sketch) -> Sketch {
  Sketch.filled_by(part => @hours(part).intersection(offers.hours(part)))
}

// An hour can be quiet for both households, or practice for both, but not one of each.
pub fn Sketch.available(self, part: Part, offers: Sketch) -> Set<Hour> {
  taken = match part {
    :our_quiet | :their_quiet => @our_practice.union(@their_practice)
    :our_practice | :their_practice => @our_quiet.union(@their_quiet)
  }

  offers.hours(part).difference(taken)
}

pub fn Sketch.hours_got(self) -> Int { @our_quiet.size + @our_practice.size }
pub fn Sketch.hours_given(self) -> Int { @their_quiet.size + @their_practice.size }

// Returns none until each household gets the same number of hours, and at least one.
pub fn Sketch.terms(self, our_side: Side) -> Terms? {
  if @hours_got() == 0 or @hours_got() != @hours_given() { return none }
  ours = Share { quiet: @our_quiet, practice: @our_practice }
  theirs = Share { quiet: @their_quiet, practice: @their_practice }
  match our_side {
    :upstairs => Terms { for_upstairs: ours, for_downstairs: theirs }
    :downstairs => Terms { for_upstairs: theirs, for_downstairs: ours }
  }
}
