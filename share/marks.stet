// What a household says about each hour of its week.
import json { Json }
import ./week { Hour }

pub type Mark = need_quiet | can_keep_quiet | noise_is_fine

// An hour may be in `can_keep_quiet` and one of the others, since people who are asleep or out make
// no noise themselves.
pub data Marks {
  need_quiet: Set<Hour> = Set(),
  can_keep_quiet: Set<Hour> = Set(),
  noise_is_fine: Set<Hour> = Set(),
} where not need_quiet.has_any(noise_is_fine), "You can't need quiet in an hour when noise is fine."

pub Marks is Json

pub fn Marks.hours(self, mark: Mark) -> Set<Hour> {
  match mark {
    :need_quiet => @need_quiet
    :can_keep_quiet => @can_keep_quiet
    :noise_is_fine => @noise_is_fine
  }
}

pub fn Marks.is_empty(self) -> Bool { self == Marks {} }

// Gives these hours the mark, in place of any that contradicts it.
pub fn Marks.adding(self, mark: Mark, hours: Set<Hour>) -> Marks {
  match mark {
    :can_keep_quiet => Marks { ..self, can_keep_quiet: @can_keep_quiet.union(hours) }
    :need_quiet => Marks {
      ..self,
      need_quiet: @need_quiet.union(hours),
      noise_is_fine: @noise_is_fine.difference(hours),
    }
    :noise_is_fine => Marks {
      ..self,
      need_quiet: @need_quiet.difference(hours),
      noise_is_fine: @noise_is_fine.union(hours),
    }
  }
}

pub fn Marks.removing(self, mark: Mark, hours: Set<Hour>) -> Marks {
  left = @hours(mark).difference(hours)
  match mark {
    :need_quiet => Marks { ..self, need_quiet: left }
    :can_keep_quiet => Marks { ..self, can_keep_quiet: left }
    :noise_is_fine => Marks { ..self, noise_is_fine: left }
  }
}

test "a mark replaces the one that contradicts it, and leaves the other" {
  asleep = Marks {}.adding(:need_quiet, Set.of([1, 2])).adding(:can_keep_quiet, Set.of([1, 2]))
  changed = asleep.adding(:noise_is_fine, Set.of([2, 3])).removing(:can_keep_quiet, Set.of([1]))
  expect changed
    == Marks { need_quiet: Set.of([1]), can_keep_quiet: Set.of([2]), noise_is_fine: Set.of([2, 3]) }
}
