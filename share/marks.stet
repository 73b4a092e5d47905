// What a household says about each hour of its week.
import json { Json }
import ./week { Day, Hour, hours_on, time_of }

pub type Mark = need_quiet | can_keep_quiet | noise_is_fine | wish

// Practice is wished for and suggested only between these times of day.
const practice_from = 9
const practice_until = 21

pub fn is_practice_time(hour: Hour) -> Bool { practice_from <= time_of(hour) < practice_until }

// The hours that can be given this mark.
pub fn Mark.allowed_hours(self) -> Set<Hour> {
  if self is :wish {
    hours_on(Day.all, practice_from, practice_until)
  } else {
    hours_on(Day.all, 0, 24)
  }
}

pub type DailyNumber = Int where 1 <= it <= 4, "Choose from 1 to 4 hours a day."

// An hour may be in `can_keep_quiet` and either `need_quiet` or `noise_is_fine`, since people who
// are asleep or out make no noise themselves. The household would like to practice in its `wishes`,
// for up to `daily_number` hours a day.
pub data Marks {
  need_quiet: Set<Hour> = Set(),
  can_keep_quiet: Set<Hour> = Set(),
  noise_is_fine: Set<Hour> = Set(),
  wishes: Set<Hour> = Set(),
  daily_number: DailyNumber = 1,
}
  where not need_quiet.has_any(noise_is_fine),
    "You can't need quiet in an hour when noise is fine.",
    wishes.all(hour => 9 <= time_of(hour) < 21),
    "You can only wish to practice from 09:00 to 21:00.",
    not wishes.has_any(need_quiet), "You can't need quiet in an hour when you'd like to practice.",
    not wishes.has_any(can_keep_quiet),
    "You can't offer quiet in an hour when you'd like to practice."

pub Marks is Json

pub fn Marks.hours(self, mark: Mark) -> Set<Hour> {
  match mark {
    :need_quiet => @need_quiet
    :can_keep_quiet => @can_keep_quiet
    :noise_is_fine => @noise_is_fine
    :wish => @wishes
  }
}

// Whether no hour is marked. The daily number alone says nothing.
pub fn Marks.is_empty(self) -> Bool { Mark.all.all(mark => @hours(mark).is_empty()) }

pub fn Marks.has_wishes(self) -> Bool { not @wishes.is_empty() }

// Gives these hours the mark, in place of any that contradicts it.
pub fn Marks.adding(self, mark: Mark, hours: Set<Hour>) -> Marks {
  require mark.allowed_hours().has_all(hours)

  match mark {
    :can_keep_quiet => Marks {
      ..self,
      can_keep_quiet: @can_keep_quiet.union(hours),
      wishes: @wishes.difference(hours),
    }
    :need_quiet => Marks {
      ..self,
      need_quiet: @need_quiet.union(hours),
      noise_is_fine: @noise_is_fine.difference(hours),
      wishes: @wishes.difference(hours),
    }
    :noise_is_fine => Marks {
      ..self,
      need_quiet: @need_quiet.difference(hours),
      noise_is_fine: @noise_is_fine.union(hours),
    }
    :wish => Marks {
      ..self,
      need_quiet: @need_quiet.difference(hours),
      can_keep_quiet: @can_keep_quiet.difference(hours),
      wishes: @wishes.union(hours),
    }
  }
}

pub fn Marks.removing(self, mark: Mark, hours: Set<Hour>) -> Marks {
  left = @hours(mark).difference(hours)
  match mark {
    :need_quiet => Marks { ..self, need_quiet: left }
    :can_keep_quiet => Marks { ..self, can_keep_quiet: left }
    :noise_is_fine => Marks { ..self, noise_is_fine: left }
    :wish => Marks { ..self, wishes: left }
  }
}

test "a mark replaces the one that contradicts it, and leaves the other" {
  asleep = Marks {}.adding(:need_quiet, Set.of([1, 2])).adding(:can_keep_quiet, Set.of([1, 2]))
  changed = asleep.adding(:noise_is_fine, Set.of([2, 3])).removing(:can_keep_quiet, Set.of([1]))
  expect changed
    == Marks { need_quiet: Set.of([1]), can_keep_quiet: Set.of([2]), noise_is_fine: Set.of([2, 3]) }
}

test "a wish shares its hour only with noise is fine, whichever is marked first" {
  (other, hour) = (each(Mark.all[..3]), Set<Hour>.of([9]))
  (first, second) = each((other, Mark.wish), (Mark.wish, other))
  both = Marks {}.adding(first, hour).adding(second, hour)
  expect both.hours(second) == hour and both.hours(first).has(9) == (other is :noise_is_fine)
}

expect Marks { daily_number: 3 }.is_empty() and not Marks { wishes: Set.of([9]) }.is_empty()
