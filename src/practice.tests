// Households that wish to practice. Bo in 1303 does, and Ann is below him in 1203.
import test_tabs { css }
import server/scenarios { TestClient }
import ../share/marks { Marks }
import ../share/plan { anns_hours, bos_hours, weekdays, weekend }
import ../share/tower { Unit }
import ../share/week { hours_on }
import ./households { set_marks }
import ./main { play }
import ./office { moved_in }

fn household(name: Str, unit: Unit, marks: Marks) -> TestClient {
  member = moved_in(name, unit)
  set_marks(member, marks)
  member
}

fn bo_and_ann() -> (TestClient, TestClient) {
  (household("bo", 1303, bos_hours()), household("ann", 1203, anns_hours()))
}

// ## Wishes

test "both neighbors read a household's wishes, and a daily number alone says nothing"
    with scenarios, test_tabs {
  play(() => {
    ((bo, ann), gus) = (bo_and_ann(), household("gus", 1403, Marks { daily_number: 3 }))
    expect ann.open_tab("/").texts(css(".above .wishes"))
      == ["They'd like to practice 2 hours a day, within these times: Mon–Fri 15:00–20:00."]
    tab = bo.open_tab("/")
    expect tab.count(css(".wishes")) == 0
    expect tab.has_text(css(".above"), "They haven't marked their hours yet.")

    set_marks(bo, Marks { wishes: weekend(9, 10).union(hours_on([:friday], 20, 21)) })
    expect gus.open_tab("/").texts(css(".below .wishes")) == [
      "They'd like to practice 1 hour a day, within these times: Friday 20:00–21:00; Sat, Sun 09:00–10:00.",
    ]
  })
}

test "each side's screen for proposing stars the wished hours that are on offer"
    with scenarios, test_tabs {
  play(() => {
    (bo, ann) = bo_and_ann()
    set_marks(ann, Marks { noise_is_fine: weekdays(9, 19) })
    for (member, unit, part) in [(bo, 1203, "Practice you get"), (ann, 1303, "Practice you give")] {
      tab = member.open_tab("/propose/{unit}")
      tab.click(part)
      expect tab.count(css(".offered")) == 50 and tab.count(css(".offered svg")) == 20
      expect tab.count(css("[aria-label='Friday 18:00'] .offered svg")) == 1
      expect tab.has_text(css(".canvas"), "like to practice.")
    }
  })
}
