// The hours of a week, which repeats. They're in Seoul's time, wherever the reader is.
import time

pub const hours_in_week = 168

// Hour 0 begins at midnight on Monday morning.
pub type Hour = Int where 0 <= it < hours_in_week
pub type HourOfDay = Int where 0 <= it < 24

pub table Day | label: Str  | short: Str {
  monday      | "Monday"    | "Mon"
  tuesday     | "Tuesday"   | "Tue"
  wednesday   | "Wednesday" | "Wed"
  thursday    | "Thursday"  | "Thu"
  friday      | "Friday"    | "Fri"
  saturday    | "Saturday"  | "Sat"
  sunday      | "Sunday"    | "Sun"
}

pub fn Day.at(self, of_day: HourOfDay) -> Hour { Int(self) * 24 + of_day }

pub fn day_of(hour: Hour) -> Day { Day.all[hour / 24] }

pub fn time_of(hour: Hour) -> HourOfDay { hour % 24 }

const ms_per_hour = 3_600_000

// Seoul is nine hours ahead of UTC all year, and Moments count from a Thursday.
pub fn hour_at(moment: Moment) -> Hour {
  (moment.ms().floor_div(ms_per_hour) + 9 + Day.thursday.at(0)).floor_mod(hours_in_week)
}

pub fn date_at(moment: Moment) -> time.Date { time.date(moment + 9h) }

// The start of `hour`, in the week that `moment` is in.
pub fn start_in_week_of(moment: Moment, hour: Hour) -> Moment {
  past_the_hour = Duration.from_ms(moment.ms().floor_mod(ms_per_hour))
  moment - past_the_hour + 1h * (hour - hour_at(moment))
}

pub fn hours_after(hour: Hour, count: Size) -> Hour { (hour + count) % hours_in_week }

// The hours from `from` o'clock up to `to` o'clock, on each of these days.
pub fn hours_on(days: [Day], from: HourOfDay, to: Int) -> Set<Hour> {
  require to <= 24
  claim every hour: Hour {
    result.has(hour) == (days.has(day_of(hour)) and from <= time_of(hour) < to)
  }

  claim if days.size == 1 and from <= to { result.size == to - from }

  var hours = Set<Hour>()
  for done, day in days {
    invariant if done <= 1 and from <= to { hours.size == done * (to - from) }
    invariant if done == 0 { hours.size == 0 }

    for of_day in from..to {
      invariant if done == 0 { hours.size == of_day - from }
      invariant if done == 0 {
        every hour in hours { hour < day.at(from) + of_day - from }
      }

      hours.add(day.at(of_day))
    }
  }

  hours
}

// The rectangle between two corners, on a calendar that has a column for each day.
pub fn block_between(a: Hour, b: Hour) -> Set<Hour> {
  days = Day.all[min(a, b) / 24..max(a, b) / 24 + 1]
  hours_on(days, min(time_of(a), time_of(b)), max(time_of(a), time_of(b)) + 1)
}

pub fn clock(of_day: Int) -> Text { "{of_day.zero_pad(2)}:00" }

// Hours that follow one another within a day.
pub data Span { day: Day, from: HourOfDay, to: Int } where from < to <= 24

pub fn Span.times(self) -> Text { "{clock(@from)}–{clock(@to)}" }

// The longest spans that make up these hours, in the order of the week.
pub fn spans(hours: Set<Hour>) -> List<Span> {
  var found = List<Span>()
  for day in Day.all {
    for from in 0..24 {
      if not hours.has(day.at(from)) or (from > 0 and hours.has(day.at(from - 1))) { continue }
      var to = from + 1
      while to < 24 and hours.has(day.at(to)) { to += 1 }
      found.push(Span { day, from, to })
    }
  }

  found
}

// Says these hours in words, with the days that have the same times put together.
pub fn describe(hours: Set<Hour>) -> List<Text> {
  var days_by_times = Map<Text, List<Day>>()
  for span in spans(hours) { days_by_times.get_or_insert(span.times(), []).push(span.day) }
  days_by_times.map((times, days) => "{describe_days(days)} {times}")
}

fn describe_days(days: [Day]) -> Text {
  (first, last) = (days[0], days[days.size - 1])
  if days.size == 1 { return first.label }
  if days.size == 7 { return "Every day" }
  if days.size > 2 and Int(last) - Int(first) == days.size - 1 {
    return "{first.short}–{last.short}"
  }

  days.map(day => Text(day.short)).join(", ")
}
