// The note on the screen for proposing.
import test_tabs { BrowserTab, css, wait }
import server/scenarios { TestClient }
import ../share/plan { their_plan }
import ../share/tower { Unit }
import ./main { play }
import ./practice { bo_and_ann }
import ./trades { accepts, agreed, looks_at, open }

const note_field = "A note, if you like"

fn with_their_plan() -> (TestClient, TestClient) {
  (bo, ann) = bo_and_ann()
  accepts(bo, 1203)
  accepts(ann, 1303)
  (bo, ann)
}

// The note with the newest step, as this member reads it in the history.
fn newest_note(member: TestClient, unit: Unit) -> List<Text> {
  tab = member.open_tab("/")
  tab.click("History with {unit}")
  tab.click(css(".entry:first-of-type summary"))
  tab.texts(css(".entry:first-of-type .hello"))
}

fn answer(tab: BrowserTab, choice: Str) { tab.click(css("dialog.confirm button", text: choice)) }

test "a note goes with a proposal to end an agreement, and with its acceptance"
    with scenarios, test_tabs {
  play(() => {
    (bo, ann) = with_their_plan()
    his = bo.open_tab("/propose/1203")
    his.type(note_field, "Sorry, we sold the piano")
    his.click("Propose ending it")
    answer(his, "Cancel")
    expect open(ann, 1303) is none and his.value(note_field) == "Sorry, we sold the piano"
    his.click("Propose ending it")
    answer(his, "Propose it")

    hers = ann.open_tab("/")
    expect hers.texts(css(".proposal .hello")) == ["“Sorry, we sold the piano”"]
    expect newest_note(ann, 1303) == ["“Sorry, we sold the piano”"]
    expect newest_note(bo, 1203) == ["“Sorry, we sold the piano”"]
    his.click("Choose other hours with 1203")
    expect his.value(note_field) == ""

    hers.click("Choose other hours with 1303")
    hers.type(note_field, "No hard feelings")
    hers.click("Accept ending it")
    answer(hers, "Accept")
    expect agreed(bo, 1203).is_empty() and newest_note(bo, 1203) == ["“No hard feelings”"]
  })
}

test "a proposal to end has the same limit on its note" with scenarios, test_tabs {
  play(() => {
    (bo, ann) = with_their_plan()
    tab = bo.open_tab("/propose/1203")
    tab.type(note_field, "가".repeat(301))
    tab.click("Propose ending it")
    expect tab.is_visible("Keep the note to 300 characters.") and not tab.is_visible("Propose it")
    expect open(ann, 1303) is none and tab.value(note_field) == "가".repeat(301)
    tab.type(note_field, "가".repeat(300))
    tab.click("Propose ending it")
    answer(tab, "Propose it")
    expect looks_at(ann, 1303).note == "가".repeat(300)
  })
}
