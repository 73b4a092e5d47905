// "Waiting for a unit", as a manager sees it and works through it.
import test_tabs { BrowserTab, css }
import server/scenarios { TestClient }
import ../share/tower { Unit }
import ./account { joined, signed_in }
import ./main { play }
import ./office
import ./residents

fn asking(name: Str, unit: Unit) -> TestClient {
  applicant = joined(name)
  applicant.send(Server.residents.ask_for(unit))
  applicant
}

fn open_office() -> BrowserTab { signed_in("admin").open_tab("/office") }

// ## Reading a row

// Whether nothing in this part of the page is cut off, or has to be scrolled to sideways.
fn is_whole(tab: BrowserTab, part: Str) -> Bool {
  not tab.overflows_horizontally(css("html, {part}, {part} *"))
}

test "a manager reads each unit, name and address whole, and is told which unit she assigned"
    with scenarios, test_tabs {
  set_time_limit(2m)
  play(() => {
    _ = (asking("di", 901), asking("kim.minsu", 1103))
    tab = open_office()
    expect tab.texts(css(".queue small")) == ["di@example.com", "kim.minsu@example.com"]
    expect tab.value("Unit for di") == "901" and tab.value("Unit for kim.minsu") == "1103"
    for width in [320, 390, 768, 1024, 1280, 1920] {
      tab.resize(width, 800)
      expect is_whole(tab, ".queue")
    }

    tab.click("Assign kim.minsu")
    expect tab.is_visible("kim.minsu has moved in to 1103.")
  })
}
