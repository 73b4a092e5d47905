// Both neighbors hear the piano. Only the household in the middle can see them both, so what
// depends on the two is worked out on its own screen.
import icons { Icon }
import ../../share/marks { Marks }
import ../../share/plan { plan_for }
import ../../share/week { Day, Hour, day_of, describe }
import ../../src/neighbors { Home, Neighbor }
import ./mark_styles { MarkIcon }
import ./neighborhood { neighbors_of, other_than }
import ./sketch { Sketch }

pub view UntroubledHours(home: Home) {
  live neighbors = neighbors_of(home)

  if not home.marks.has_wishes() or @neighbors.is_empty() { return }

  agreed_with_all = home.marks.wishes.filter(hour => {
    @neighbors.all(it => it.situation.agreed.share(it.our_side).practice.has(hour))
  })

  untroubled = hours_a_week(agreed_with_all, home.marks.daily_number)
  wished = hours_a_week(home.marks.wishes, home.marks.daily_number)

  <div class="beside-swatch">
    <MarkIcon mark={:wish}/>
    <div>
      <p class="untroubled">
        "{untroubled} of your {wished.with_noun("practice hour", "practice hours")} a week {if untroubled == 1 or wished == 1 { "is" } else { "are" }} untroubled"
      </p>
      for line in describe(agreed_with_all) { <p class="untroubled-hours"><b>{line}</b></p> }
    </div>
  </div>
}

fn hours_a_week(hours: Set<Hour>, daily_number: Int) -> Int {
  Day.all.sum(day => min(hours.count(hour => day_of(hour) == day), daily_number))
}

pub view FillInPlan(home: Home, neighbor: Neighbor, on.draw: Sketch) {
  live plan = plan_with(neighbor, home)
  var has_failed = false

  fn fill_in() {
    @has_failed = @plan is none
    if @plan is some(plan) { on.draw(plan) }
  }

  if not home.marks.has_wishes() { return }

  <div class="row">
    <button on.click={fill_in()}><Icon name={icons.piano}/>"Fill in our practice plan"</button>
    <span class="muted">"It replaces what's drawn, and sends nothing."</span>
  </div>
  if @has_failed and @plan is none {
    <p class="alert warning" role="status">
      "No practice hours fit, so what you've drawn is unchanged. A plan needs hours that you wish for and your neighbors wouldn't mind, and some that {neighbor.unit} wants in return."
    </p>
  }
}

// The plan from only those wishes that the other neighbor wouldn't mind either. It's none unless it
// gives us practice.
fn plan_with(neighbor: Neighbor, home: Home) -> Sketch? {
  ours = if other_than(neighbor, home) is some(other) and not other.marks.is_empty() {
    Marks { ..home.marks, wishes: home.marks.wishes.intersection(other.marks.noise_is_fine) }
  } else {
    home.marks
  }

  terms = match neighbor.our_side {
    :upstairs => try plan_for(ours, neighbor.marks)
    :downstairs => try plan_for(neighbor.marks, ours)
  }

  sketch = Sketch.of(terms, neighbor.our_side)
  if sketch.our_practice.is_empty() { none } else { sketch }
}
