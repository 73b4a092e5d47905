import time

test "a block has the same hours whichever corners are given" {
  (monday, tuesday) = (Day.monday, Day.tuesday)
  expect block_between(monday.at(9), tuesday.at(8)) == Set.of([8, 9, 32, 33])
  expect block_between(tuesday.at(9), monday.at(8)) == Set.of([8, 9, 32, 33])
}

test "spans cover each hour once, and no others" (hours: Set<Hour>) {
  covered = spans(hours).flat_map(span => hours_on([span.day], span.from, span.to).keys())
  expect covered == hours.keys().sorted()
}

test "days that have the same times are described together" {
  expect describe(Set()).is_empty()
  expect describe(hours_on([:sunday], 8, 11)) == ["Sunday 08:00–11:00"]
  expect describe(hours_on(Day.all[..5], 9, 18)) == ["Mon–Fri 09:00–18:00"]
  expect describe(hours_on([:monday, :tuesday, :friday], 9, 10)) == ["Mon, Tue, Fri 09:00–10:00"]
  expect describe(hours_on(Day.all, 22, 24).union(hours_on(Day.all, 0, 7)))
    == ["Every day 00:00–07:00", "Every day 22:00–24:00"]
}

test "Seoul's week begins at 15:00 UTC on Sunday" {
  before = time.parse("2027-02-28T14:59:59Z") else panic("that's a time")
  expect hour_at(before) == Day.sunday.at(23) and hour_at(before + 1s) == 0
  expect start_in_week_of(before + 40h, Day.sunday.at(8)) == time.parse("2027-03-06T23:00:00Z")
}

test "Seoul's date changes at 15:00 UTC" {
  before = time.parse("2027-01-09T14:59:59Z") else panic("that's a time")
  expect "{date_at(before)}" == "2027-01-09" and "{date_at(before + 1s)}" == "2027-01-10"
}
