// A week of hours to choose from, by clicking, dragging or the keys. A day's or a time's heading
// chooses its whole column or row, which is the quick way on a touch screen.
import ../../share/week { Day, Hour, HourOfDay, block_between, clock, day_of, hours_on, time_of }

// Hours to turn on, or off.
pub data Stroke { hours: Set<Hour>, is_on: Bool }

// A place in the grid. Column and row -1 are the headings.
data Spot { column: Int, row: Int }

data Drag { from: Hour, to: Hour }

// Only the hours in `available` can be turned on. `cell` draws what's in an hour.
pub view WeekPicker(
  id: HtmlName,
  label: Str,
  chosen: Set<Hour>,
  available: Set<Hour>,
  cell: view(Hour),
  on.stroke: Stroke,
) {
  var drag: Drag? = none
  var cursor = Spot { column: -1, row: 0 }
  live usable = available.union(chosen)
  live dragged = if @drag is some(drag) { block_between(drag.from, drag.to) } else { Set() }

  fn toggle(hours: Set<Hour>) {
    affected = hours.intersection(@usable)
    on.stroke(Stroke { hours: affected, is_on: not chosen.has_all(affected) })
  }

  // A press that stays in one hour is left to its click.
  fn finish_drag() {
    Drag { from, to } = @drag.take() else return
    if from == to { return }
    hours = block_between(from, to).intersection(@usable)
    on.stroke(Stroke { hours, is_on: not chosen.has(from) })
  }

  fn move_cursor(columns: Int, rows: Int) {
    column = (@cursor.column + columns).clamp(-1, 6)
    row = (@cursor.row + rows).clamp(-1, 23)
    Window.focus("{id}-{column}-{row}")
  }

  <div
    class="week-picker"
    role="group"
    aria-label={label}
    on.pointerup={finish_drag()}
    on.pointerleave={finish_drag()}
    on.keydown.left.prevent={move_cursor(-1, 0)}
    on.keydown.right.prevent={move_cursor(1, 0)}
    on.keydown.up.prevent={move_cursor(0, -1)}
    on.keydown.down.prevent={move_cursor(0, 1)}
  >
    <span></span>
    for day in Day.all {
      <SpotButton
        grid={id}
        spot={Spot { column: Int(day), row: -1 }}
        cursor={edit @cursor}
        class="plain day"
        aria-label="All of {day.label}"
        on.click={toggle(hours_on([day], 0, 24))}
      >
        {day.short}
      </SpotButton>
    }
    for row in 0..24 {
      <SpotButton
        grid={id}
        spot={Spot { column: -1, row }}
        cursor={edit @cursor}
        class="plain time"
        aria-label="{clock(row)} every day"
        on.click={toggle(hours_on(Day.all, row, row + 1))}
      >
        {clock(row)}
      </SpotButton>
      for day in Day.all {
        hour = day.at(row)
        <SpotButton
          grid={id}
          spot={Spot { column: Int(day), row }}
          cursor={edit @cursor}
          class="plain hour"
          class.dragged={@dragged.has(hour) and @usable.has(hour)}
          aria-label="{day.label} {clock(row)}"
          aria-pressed={chosen.has(hour)}
          aria-disabled={not @usable.has(hour)}
          on.click={toggle(Set.of([hour]))}
          on.pointerdown={
            if not event.touch and event.button == 0 { @drag = Drag { from: hour, to: hour } }
          }
          on.pointerenter={if edit @drag is some(drag) { drag.to = hour }}
        >
          cell(hour)
        </SpotButton>
      }
    }
  </div>
}

// The Tab key stops only at the cursor, so the whole grid is one stop.
view SpotButton(grid: HtmlName, spot: Spot, edit cursor: Spot, children: view(), ...button) {
  <button
    type="button"
    id="{grid}-{spot.column}-{spot.row}"
    tabindex={if spot == @cursor { 0 } else { -1 }}
    on.focus={@cursor = spot}
    ...
  >
    children()
  </button>
}

// Whether `hour` is the top of a run of these hours, which is where the run's icon goes.
pub fn starts_run(hours: Set<Hour>, hour: Hour) -> Bool {
  hours.has(hour) and (time_of(hour) == 0 or not hours.has(hour - 1))
}
