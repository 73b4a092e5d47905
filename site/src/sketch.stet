// A trade that's still being put together, so its two sides may not be equal yet.
import ../../share/marks { Marks }
import ../../share/terms { Share, Side, Terms }
import ../../share/week { Hour }
import ./trade_summary { Part }

pub type Sketch { chosen: Map<Part, Set<Hour>> }

pub fn Sketch.of(terms: Terms, our_side: Side) -> Sketch {
  Sketch { chosen: Map.of(Part.all, part => (part, part.hours(terms, our_side))) }
}

// Every hour that the giving household has offered for each part.
pub fn Sketch.of_offers(ours: Marks, theirs: Marks) -> Sketch {
  Sketch {
    chosen: Map.of(
      Part.all,
      part => (
        part,
        match part {
          :our_quiet => theirs.can_keep_quiet
          :our_practice => theirs.noise_is_fine
          :their_quiet => ours.can_keep_quiet
          :their_practice => ours.noise_is_fine
        },
      ),
    ),
  }
}

pub fn Sketch.hours(self, part: Part) -> Set<Hour> { @chosen[part] }

pub fn Sketch.set(edit self, part: Part, hours: Set<Hour>, is_on: Bool) {
  @chosen[part] = if is_on { @hours(part).union(hours) } else { @hours(part).difference(hours) }
}

pub fn Sketch.within(self, offers: Sketch) -> Sketch {
  Sketch { chosen: Map.of(Part.all, part => (part, @hours(part).intersection(offers.hours(part)))) }
}

// An hour can be quiet for both households, or practice for both, but not one of each.
pub fn Sketch.available(self, part: Part, offers: Sketch) -> Set<Hour> {
  taken = match part {
    :our_quiet | :their_quiet => @hours(:our_practice).union(@hours(:their_practice))
    :our_practice | :their_practice => @hours(:our_quiet).union(@hours(:their_quiet))
  }

  offers.hours(part).difference(taken)
}

pub fn Sketch.hours_got(self) -> Int { @hours(:our_quiet).size + @hours(:our_practice).size }
pub fn Sketch.hours_given(self) -> Int { @hours(:their_quiet).size + @hours(:their_practice).size }

// Returns none until each household gets the same number of hours, and at least one.
pub fn Sketch.terms(self, our_side: Side) -> Terms? {
  if @hours_got() == 0 or @hours_got() != @hours_given() { return none }
  ours = Share { quiet: @hours(:our_quiet), practice: @hours(:our_practice) }
  theirs = Share { quiet: @hours(:their_quiet), practice: @hours(:their_practice) }
  match our_side {
    :upstairs => Terms { for_upstairs: ours, for_downstairs: theirs }
    :downstairs => Terms { for_upstairs: theirs, for_downstairs: ours }
  }
}
