// Both neighbors hear the piano. Only the household in the middle can see them both, so what
// depends on the two is worked out on its own screen.
import ../../share/week { Day, Hour, day_of }
import ../../src/neighbors { Home }
import ./mark_styles { MarkIcon }
import ./schedule { neighbors_of }

pub view UntroubledHours(home: Home) {
  live neighbors = neighbors_of(home)

  if not home.marks.has_wishes() or @neighbors.is_empty() { return }

  agreed_with_all = home.marks.wishes.filter(hour => {
    @neighbors.all(it => it.situation.agreed.share(it.our_side).practice.has(hour))
  })

  untroubled = hours_a_week(agreed_with_all, home.marks.daily_number)
  wished = hours_a_week(home.marks.wishes, home.marks.daily_number)
  <div class="beside-swatch untroubled">
    <MarkIcon mark={:wish}/>
    <p>
      "{untroubled} of your {wished.with_noun("practice hour", "practice hours")} a week {if untroubled == 1 or wished == 1 { "is" } else { "are" }} untroubled"
    </p>
  </div>
}

fn hours_a_week(hours: Set<Hour>, daily_number: Int) -> Int {
  Day.all.sum(day => min(hours.count(hour => day_of(hour) == day), daily_number))
}
