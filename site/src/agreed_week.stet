// What's been agreed, as a calendar and as a reminder of what applies right now.
import icons { Icon }
import ../../share/week { Day, Hour, clock, day_of, hour_at, hours_after, time_of }
import ../../src/neighbors { Home }
import ./calendar_file
import ./schedule { Commitment, commitments, upcoming }
import ./trade_summary { PartIcon }
import ./week_picker { starts_run }

var this_hour = hour_at(Clock.now())

task follow_the_clock {
  loop {
    await sleep(30s)
    @this_hour = hour_at(Clock.now())
  }
}

pub view RightNow(home: Home) {
  live all = commitments(home)
  live current = @all.filter(it => it.hours.has(@this_hour))

  if @all.is_empty() { return }

  <div class="reminders">
    for it in @current key (it.neighbor, it.part) {
      wait = it.stops_in(@this_hour)
      until = if wait is some(hours) { ", until {describe_time(@this_hour, hours)}" } else { "" }
      <Reminder commitment={it} when="Right now{until}"/>
    }
    if upcoming(@all, @this_hour) is some(next) {
      for it in next.starting key (it.neighbor, it.part) {
        <Reminder commitment={it} when="Next, {describe_time(@this_hour, next.wait)}"/>
      }
    }
  </div>
}

fn describe_time(now: Hour, wait: Size) -> Text {
  hour = hours_after(now, wait)
  day = match (time_of(now) + wait) / 24 {
    0 => "today"
    1 => "tomorrow"
    else => day_of(hour).label
  }

  "{day} at {clock(time_of(hour))}"
}

view Reminder(commitment: Commitment, when: Str) {
  <div class="reminder">
    <span class="swatch {commitment.part.tone}"><PartIcon part={commitment.part}/></span>
    <div><p><small>{when}</small></p><p><b>{commitment.caption()}</b></p></div>
  </div>
}

pub view AgreedWeek(home: Home) {
  live all = commitments(home)

  <aside class="card stack">
    <hgroup>
      <h2>"Your agreed week"</h2>
      <p>
        if @all.is_empty() {
          "Hours appear here once you and a neighbor both accept."
        } else {
          "In Seoul time"
        }
      </p>
    </hgroup>
    <div class="calendar" role="img" aria-label="A calendar of the agreements on this screen">
      <span></span>
      for day in Day.all {
        <span class="day" class.today={day == day_of(@this_hour)}>{day.short}</span>
      }
      for row in 0..24 {
        <span class="time">
          if row % 3 == 0 { {clock(row)} }
        </span>
        for day in Day.all { <AgreedHour hour={day.at(row)} all={@all}/> }
      }
    </div>
    if not @all.is_empty() {
      <ul class="legend">
        for it in @all key (it.neighbor, it.part) {
          <li><span class="fill {it.part.tone}"><Symbols commitment={it}/></span>{it.caption()}</li>
        }
      </ul>
      <button on.click={Files.download(calendar_file.of(@all, Clock.now()))}>
        <Icon name={icons.calendar_plus}/>"Add to your calendar"
      </button>
    }
  </aside>
}

view AgreedHour(hour: Hour, all: List<Commitment>) {
  <div class="hour" class.now={hour == @this_hour}>
    for it in all if it.hours.has(hour) key (it.neighbor, it.part) {
      <span
        class="fill {it.part.tone}"
        title="{day_of(hour).label} {clock(time_of(hour))}: {it.caption()}"
      >
        if starts_run(it.hours, hour) { <Symbols commitment={it}/> }
      </span>
    }
  </div>
}

// The arrow tells the two neighbors' hours apart, since they share their colors.
view Symbols(commitment: Commitment) {
  <PartIcon part={commitment.part}/>
  if commitment.direction is :above {
    <Icon name={icons.arrow_up} class="up"/>
  } else {
    <Icon name={icons.arrow_down} class="down"/>
  }
}
