// The terms of a trade between the household upstairs and the one downstairs.
import json { Json }
import ./marks { Marks }
import ./week { Hour }

pub type Side = upstairs | downstairs

pub fn Side.other(self) -> Side {
  claim result != self

  if self is :upstairs { :downstairs } else { :upstairs }
}

// What one household gets. In a quiet hour its neighbor keeps quiet. In a practice hour it may make
// noise, and its neighbor won't mind.
pub data Share { quiet: Set<Hour> = Set(), practice: Set<Hour> = Set() }
  where not quiet.has_any(practice), "An hour can't count as both quiet and practice."

pub Share is Json

pub fn Share.size(self) -> Int { @quiet.size + @practice.size }

pub fn Share.covers(self, part: Share) -> Bool {
  @quiet.has_all(part.quiet) and @practice.has_all(part.practice)
}

pub fn Share.is_offered_by(self, giver: Marks) -> Bool {
  giver.can_keep_quiet.has_all(@quiet) and giver.noise_is_fine.has_all(@practice)
}

// Whether one of two households would have to keep quiet in an hour that it gets for practice.
fn do_clash(a: Share, b: Share) -> Bool {
  a.quiet.has_any(b.practice) or b.quiet.has_any(a.practice)
}

// Terms with no hours stand for having no agreement, so ending one is a revision like any other.
pub data Terms { for_upstairs: Share = Share {}, for_downstairs: Share = Share {} }
  where for_upstairs.size() == for_downstairs.size(), "Each household has to get as many hours.",
    not do_clash(for_upstairs, for_downstairs), "Nobody can keep quiet and practice at once."

pub Terms is Json

pub fn Terms.is_empty(self) -> Bool { @for_upstairs.size() == 0 }

pub fn Terms.share(self, side: Side) -> Share {
  if side is :upstairs { @for_upstairs } else { @for_downstairs }
}

pub fn Terms.is_offered_by(self, upstairs: Marks, downstairs: Marks) -> Bool {
  claim result
    == ((every hour in @for_upstairs.quiet { downstairs.can_keep_quiet.has(hour) })
      and (every hour in @for_upstairs.practice { downstairs.noise_is_fine.has(hour) })
      and (every hour in @for_downstairs.quiet { upstairs.can_keep_quiet.has(hour) })
      and (every hour in @for_downstairs.practice { upstairs.noise_is_fine.has(hour) }))

  @for_upstairs.is_offered_by(downstairs) and @for_downstairs.is_offered_by(upstairs)
}

// No Terms can exist that break these, so neither can a proposal or an agreement.
pub proof fn terms_are_fair(terms: Terms) {
  spec (up, down) = (terms.for_upstairs, terms.for_downstairs)
  claim up.quiet.size + up.practice.size == down.quiet.size + down.practice.size
  claim every hour in up.quiet { not up.practice.has(hour) and not down.practice.has(hour) }
  claim every hour in down.quiet { not down.practice.has(hour) and not up.practice.has(hour) }
}
