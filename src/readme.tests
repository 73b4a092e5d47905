// Follows the example in README.md, press by press.
import test_tabs { BrowserTab, css, open_tab }
import server/scenarios
import ./helpers/accounts { join_by_form, sign_in_by_form, signed_in }
import ./main { play }

fn presses(tab: BrowserTab, labels: [Str]) {
  for label in labels { tab.click(label) }
}

test "README.md's example goes from an empty tower to an agreement" with scenarios, test_tabs {
  play(() => {
    tab = open_tab("/")
    for (name, unit) in [("Bo", "1303"), ("Ann", "1203")] {
      join_by_form(tab, name)
      tab.type("Your unit", unit)
      presses(tab, ["Tell the office", "Sign out"])
    }

    sign_in_by_form(tab, "admin", "a-password")
    presses(tab, ["Office", "Assign Bo", "Assign Ann", "Sign out"])

    sign_in_by_form(tab, "bo", "a-password")
    presses(tab, ["Our hours", "We could keep quiet", "Weekend mornings", "Save our hours"])
    tab.click("Sign out")

    sign_in_by_form(tab, "ann", "a-password")
    presses(tab, ["Our hours", "We need quiet", "Weekend mornings", "Noise is fine"])
    presses(tab, ["Office hours", "Save our hours", "Home"])
    expect tab.texts(css(".proposal b")) == ["Saturday 08:00–11:00", "Monday 15:00–18:00"]
    presses(tab, ["Accept with 1303", "Sign out"])

    sign_in_by_form(tab, "bo", "a-password")
    tab.click("Accept with 1203")
    expect tab.is_visible("Your agreement, every week")
    expect signed_in("ann").open_tab("/").is_visible("Your agreement, every week")
  })
}
