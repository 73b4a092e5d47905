import test_tabs { open_tab }
import server/scenarios
import ./account { join_by_form }
import ./main { play }

test "a newcomer joins, and tells the office where they live" with scenarios, test_tabs {
  play(() => {
    tab = open_tab("/")
    join_by_form(tab, "ann")
    tab.type("Your unit", "1200")
    tab.click("Tell the office")
    expect tab.is_visible("Enter a unit's number, such as 1203.")
    tab.type("Your unit", "1203")
    tab.click("Tell the office")
    expect tab.is_visible("You've told the office that you live in 1203.")
  })
}
