// What someone has drawn on the week, and hasn't sent yet.
import test_tabs { BrowserTab, css, wait }
import server/scenarios { TestClient }
import ./helpers/accounts { sign_in_by_form }
import ./helpers/casts { bo_and_ann }
import ./helpers/sample_hours { sunday_for }
import ./helpers/trading { agreed, proposes }
import ./main { play }

test "a half-made trade is still there after a look at Our hours" with scenarios, test_tabs {
  play(() => {
    tab = bo_and_ann(:sunday_trade).0.open_tab("/propose/1203")
    tab.click("Practice you get")
    tab.click("Thursday 18:00")
    tab.click("Our hours")
    tab.click("Home")
    tab.click("Choose other hours with 1203")
    expect tab.texts(css(".brush .count")) == ["0 hours", "4 hours", "3 hours", "0 hours"]
  })
}

test "unsaved hours are still there after a reload" with scenarios, test_tabs {
  play(() => {
    tab = bo_and_ann(:sunday_trade).0.open_tab("/hours")
    tab.click("Monday 07:00")
    wait(2s)
    tab.reload()
    expect tab.texts(css(".brush .count")) == ["1 hour", "12 hours", "0 hours", "0 hours"]
  })
}

table Screen | path: Str       | brush: Str         | text_field: Str {
  hours      | "/hours"        | "We need quiet"    | "A hello to your neighbors"
  propose    | "/propose/1203" | "Practice you get" | "A note, if you like"
}

type Detour = reload | link_and_back | link_and_return | closed_tab

// On the propose screen, this swaps one hour of practice for another.
fn draw_on(screen: Screen, member: TestClient) -> BrowserTab {
  tab = member.open_tab(screen.path)
  tab.click(screen.brush)
  tab.click("Wednesday 18:00")
  tab.click("Thursday 18:00")
  tab.type(screen.text_field, "There's a recital soon.")
  wait(2s)
  tab
}

fn work_on(screen: Screen, tab: BrowserTab) -> (List<Text>, Text) {
  (tab.texts(css(".brush small")), tab.value(screen.text_field))
}

test "however someone leaves a week that they're drawing, it's there when they come back"
    with scenarios, test_tabs {
  set_time_limit(2m)
  (screen, detour) = (each(Screen.all), each(Detour.all))
  play(() => {
    (bo, _) = bo_and_ann(:sunday_trade)
    var tab = draw_on(screen, bo)
    drawn = work_on(screen, tab)
    tab.set_allowed(:dialogs, true)
    if detour is :link_and_back | :link_and_return { tab.click("Home") }
    match detour {
      :reload => tab.reload()
      :link_and_back => tab.back()
      :link_and_return => tab.click(css("a[href='{screen.path}']"))
      :closed_tab => {
        tab.close()
        tab = bo.open_tab(screen.path)
      }
    }

    expect work_on(screen, tab) == drawn
  })
}

test "a trade that's sent or canceled doesn't come back" with scenarios, test_tabs {
  play(() => {
    tab = draw_on(:propose, bo_and_ann(:sunday_trade).0)
    tab.click(each("Send to 1203", "Cancel"))
    expect tab.address() == "/"
    tab.click("Choose other hours with 1203")
    expect tab.value("A note, if you like") == "" and not tab.is_visible("Discard")
    tab.reload()
    expect tab.value("A note, if you like") == "" and not tab.is_visible("Discard")
  })
}

test "a draft waits to be asked for if the neighbor has proposed since" with scenarios, test_tabs {
  play(() => {
    (bo, ann) = bo_and_ann(:sunday_trade)
    tab = draw_on(:propose, bo)
    drawn = work_on(:propose, tab)
    tab.close()
    proposes(ann, 1303, sunday_for(:thursday))
    later = bo.open_tab("/propose/1203")
    expect later.texts(css(".brush small"))[1] == "Thursday 16:00–19:00"
    later.click("Continue here")
    expect work_on(:propose, later) == drawn
  })
}

test "signing out takes the drafts off the device" with scenarios, test_tabs {
  play(() => {
    screen = each(Screen.all)
    tab = draw_on(screen, bo_and_ann(:sunday_trade).0)
    tab.set_allowed(:dialogs, true)
    tab.reload()
    expect tab.is_visible("Discard")
    tab.click("Sign out")
    sign_in_by_form(tab, "bo", "a-password")
    tab.visit(screen.path)
    expect tab.value(screen.text_field) == "" and not tab.is_visible("Discard")
  })
}

test "a neighbor's new terms aren't accepted by a press that was meant for others"
    with scenarios, test_tabs {
  play(() => {
    (bo, ann) = bo_and_ann(:sunday_trade)
    tab = bo.open_tab("/propose/1203")
    proposes(ann, 1303, sunday_for(:thursday))
    wait(2s)
    tab.click(css(".finish button.primary"))
    expect tab.has_text(css("body"), "has changed since") and agreed(bo, 1203).is_empty()
  })
}
