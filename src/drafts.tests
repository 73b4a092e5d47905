// What someone has drawn on the week, and hasn't sent yet.
import test_tabs { css, wait }
import server/scenarios
import ./main { play }
import ./trades { bo_and_ann }

test "a half-made trade is still there after a look at Our hours" with scenarios, test_tabs {
  play(() => {
    tab = bo_and_ann().0.open_tab("/propose/1203")
    tab.click("Practice you get")
    tab.click("Thursday 18:00")
    tab.click("Our hours")
    tab.click("Home")
    tab.click("Choose other hours with 1203")
    expect tab.texts(css(".brush .count")) == ["0 hours", "4 hours", "3 hours", "0 hours"]
  })
}

test "unsaved hours are still there after a reload" with scenarios, test_tabs {
  play(() => {
    tab = bo_and_ann().0.open_tab("/hours")
    tab.click("Monday 07:00")
    wait(2s)
    tab.reload()
    expect tab.texts(css(".brush .count")) == ["1 hour", "12 hours", "0 hours"]
  })
}
