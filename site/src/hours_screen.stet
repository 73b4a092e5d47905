// Where a household marks its week, and introduces itself.
import drafts
import editing { Draft }
import form_state
import icons { Icon }
import router
import widgets/toasts
import ../../share/marks { Mark, Marks }
import ../../share/week { Day, Hour, describe, hours_on }
import ../../src/households
import ./brush { Brush }
import ./layout { Shell }
import ./mark_styles { MarkIcon, MarkedHour, style_of }
import ./week_picker { Stroke, WeekPicker }

view HoursScreen() at "/hours" in Shell {
  live profile = await Server.households.profile()
  var draft = Draft.of(@profile)
  var brush = Mark.need_quiet
  live marks = marks_in(@draft.marks)
  live is_unsaved = form_state.is_dirty("hours")

  task guard_unsaved_hours {
    run while @is_unsaved

    await router.ask_before_leaving("Leave without saving your hours?")
  }

  task settle_contradictions {
    run while @draft.marks.value() is none

    @draft.marks.set(@marks)
  }

  fn paint(stroke: Stroke) {
    Stroke { hours, is_on } = stroke
    @draft.marks.set(
      if is_on { @marks.adding(@brush, hours) } else { @marks.removing(@brush, hours) }
    )
  }

  <title>"Our hours"</title>
  <hgroup>
    <h1>"Our hours"</h1>
    <p>
      "Pick a mark, then click or drag over your usual week. Only the households directly above and below you can see it."
    </p>
  </hgroup>
  <form
    id="hours"
    class="week-form"
    edits={edit @draft}
    key={1}
    on.submit={
      await Server.households.save(form)
      toasts.show("Your hours are saved.", kind: :success)
    }
  >
    <div class="brushes" role="group" aria-label="Mark to draw with">
      for mark in Mark.all {
        <Brush
          label={style_of(mark).label}
          hint={style_of(mark).hint}
          hours={@marks.hours(mark)}
          aria-pressed={mark == @brush}
          on.click={@brush = mark}
        >
          <MarkIcon mark={mark}/>
        </Brush>
      }
    </div>
    <div class="card stack canvas" form-part={edit @draft.marks}>
      <Shortcuts
        chosen={@marks.hours(@brush)}
        allowed={@brush.allowed_hours()}
        on.stroke={paint(value)}
      />
      <WeekPicker
        id="marks"
        label={style_of(@brush).label}
        chosen={@marks.hours(@brush)}
        available={@brush.allowed_hours()}
        on.stroke={paint(value)}
      >
        view cell(hour) { <MarkedHour marks={@marks} hour={hour}/> }
      </WeekPicker>
    </div>
    <div class="stack finish">
      <label>
        "Hours of practice a day"
        <select value={edit @draft.marks.daily_number}>
          for number in 1..=4 { <option value="{number}">"{number}"</option> }
        </select>
        <small>"If you'd like to practice, the app suggests no more than this."</small>
      </label>
      <label>
        "A hello to your neighbors"
        <textarea
          rows="3"
          placeholder="We're a family of three, and our daughter is learning the piano."
          value={edit @draft.introduction}
        ></textarea>
      </label>
      <drafts.Autosave name="hours"/>
      <div class="row">
        <button class="primary">"Save our hours"</button>
        <span class="muted" role="status">
          if @is_unsaved { "Not saved yet" }
        </span>
      </div>
    </div>
  </form>
}

// A housemate's save is merged into the draft one mark at a time, so an hour can end up with two
// that contradict each other. Needing quiet wins, and an offer of quiet wins over a wish.
fn marks_in(draft: Draft<Marks>) -> Marks {
  Marks {
    noise_is_fine: draft.noise_is_fine.value() else Set(),
    wishes: draft.wishes.value() else Set(),
    daily_number: draft.daily_number.value() else panic("each choice is a daily number"),
  }
    .adding(:can_keep_quiet, draft.can_keep_quiet.value() else Set())
    .adding(:need_quiet, draft.need_quiet.value() else Set())
}

fn common_times() -> List<(Text, Set<Hour>)> {
  (weekdays, weekend) = (Day.all[..5], Day.all[5..])
  [
    ("Nights", hours_on(Day.all, 0, 7).union(hours_on(Day.all, 22, 24))),
    ("Office hours", hours_on(weekdays, 9, 18)),
    ("Weekday evenings", hours_on(weekdays, 19, 22)),
    ("Weekend mornings", hours_on(weekend, 7, 11)),
  ]
}

view Shortcuts(chosen: Set<Hour>, allowed: Set<Hour>, on.stroke: Stroke) {
  <div class="row" role="group" aria-label="Common times">
    for (label, times) in common_times() key label {
      hours = times.intersection(allowed)
      if hours.is_empty() { continue }
      is_on = chosen.has_all(hours)
      <button
        type="button"
        class="small"
        aria-pressed={is_on}
        on.click={on.stroke(Stroke { hours, is_on: not is_on })}
      >
        <Icon name={if is_on { icons.check } else { icons.plus }}/>
        {label}
      </button>
    }
  </div>
}
