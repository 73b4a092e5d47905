// The note on the screen for proposing.
import test_tabs { BrowserTab, css, wait }
import server/scenarios { TestClient }
import ../share/terms { Terms }
import ../share/tower { Unit }
import ./helpers/casts { bo_and_ann_agreed }
import ./helpers/sample_hours { small_trade, their_plan }
import ./helpers/trading { agreed, headlines, looks_at, open, proposes }
import ./main { play }
import ./neighbors

const note_field = "A note, if you like"

// The note with the newest step, as this member reads it in the history.
fn newest_note(member: TestClient, unit: Unit) -> List<Text> {
  tab = member.open_tab("/")
  tab.click("History with {unit}")
  tab.click(css(".entry:first-of-type summary"))
  tab.texts(css(".entry:first-of-type .hello"))
}

fn answer(tab: BrowserTab, choice: Str) { tab.click(css("dialog.confirm button", text: choice)) }

test "a note goes with a proposal to end an agreement, and with its acceptance"
    with scenarios, test_tabs {
  play(() => {
    (bo, ann) = bo_and_ann_agreed(:practice_plan)
    his = bo.open_tab("/propose/1203")
    his.type(note_field, "Sorry, we sold the piano")
    his.click("Propose ending it")
    answer(his, "Cancel")
    expect open(ann, 1303) is none and his.value(note_field) == "Sorry, we sold the piano"
    his.click("Propose ending it")
    answer(his, "Propose it")

    hers = ann.open_tab("/")
    expect hers.texts(css(".proposal .hello")) == ["“Sorry, we sold the piano”"]
    expect newest_note(ann, 1303) == ["“Sorry, we sold the piano”"]
    expect newest_note(bo, 1203) == ["“Sorry, we sold the piano”"]
    his.click("Choose other hours with 1203")
    expect his.value(note_field) == ""

    hers.click("Choose other hours with 1303")
    hers.type(note_field, "No hard feelings")
    hers.click("Accept ending it")
    answer(hers, "Accept")
    expect agreed(bo, 1203).is_empty() and newest_note(bo, 1203) == ["“No hard feelings”"]
  })
}

test "canceling the question about an end keeps the agreement and the note"
    with scenarios, test_tabs {
  play(() => {
    (bo, ann) = bo_and_ann_agreed(:practice_plan)
    proposes(bo, 1203, Terms {})
    tab = ann.open_tab("/propose/1303")
    tab.type(note_field, "Pity")
    tab.click("Accept ending it")
    answer(tab, "Cancel")
    expect agreed(ann, 1303) == their_plan() and tab.value(note_field) == "Pity"

    tab.click("Accept ending it")
    answer(tab, "Accept")
    expect headlines(ann, 1303)[0] == "You accepted, and the agreement ended"
    expect tab.address() == "/" and not tab.is_visible("Undo with 1303")
  })
}

test "an undone proposal to end leaves its note in the history, and not in the field"
    with scenarios, test_tabs {
  play(() => {
    (bo, ann) = bo_and_ann_agreed(:practice_plan)
    his = bo.open_tab("/propose/1203")
    his.type(note_field, "Sorry")
    his.click("Propose ending it")
    answer(his, "Propose it")
    his.click("Undo with 1203")

    hers = ann.open_tab("/")
    expect hers.count(css(".agreement")) == 1 and hers.count(css(".proposal")) == 0
    expect headlines(ann, 1303)[..2] == ["1303 undid that", "1303 proposed an end"]
    hers.click("History with 1303")
    hers.click(css(".entry:nth-of-type(2) summary"))
    expect hers.texts(css(".entry:nth-of-type(2) .hello")) == ["“Sorry”"]
    his.click("Propose a change with 1203")
    expect his.value(note_field) == ""
  })
}

test "a proposal to end has the same limit on its note" with scenarios, test_tabs {
  play(() => {
    (bo, ann) = bo_and_ann_agreed(:practice_plan)
    tab = bo.open_tab("/propose/1203")
    tab.type(note_field, "가".repeat(301))
    tab.click("Propose ending it")
    expect tab.is_visible("Keep the note to 300 characters.") and not tab.is_visible("Propose it")
    expect open(ann, 1303) is none and tab.value(note_field) == "가".repeat(301)
    tab.type(note_field, "가".repeat(300))
    tab.click("Propose ending it")
    answer(tab, "Propose it")
    expect looks_at(ann, 1303).note == "가".repeat(300)
  })
}

// Each way to send something from the screen, with what Ann has proposed before Bo opens it.
table Way     | button: Str         | confirmation: Str? {
  send        | "Send to 1203"      | none
  accept      | "Accept"            | none
  propose_end | "Propose ending it" | "Propose it"
  accept_end  | "Accept ending it"  | "Accept"
}

fn Way.prepare(self, bo: TestClient, ann: TestClient) -> BrowserTab {
  match self {
    :send => proposes(bo, 1203, small_trade())
    :accept => proposes(ann, 1303, small_trade())
    :propose_end => {}
    :accept_end => proposes(ann, 1303, Terms {})
  }

  bo.open_tab("/propose/1203")
}

test "whichever button sends, the note is delivered and leaves the field, or nothing is sent"
    with scenarios, test_tabs {
  set_time_limit(2m)
  (way, note) =
    (each(Way.all), each("", " <b>미안해요</b> 🎹\nBo", "x".repeat(300), "x".repeat(301)))
  play(() => {
    (bo, ann) = bo_and_ann_agreed(:practice_plan)
    tab = way.prepare(bo, ann)
    before = ann.send(Server.neighbors.history(1303))
    tab.type(note_field, note)
    wait(2s)
    tab.click(way.button)
    if way.confirmation is some(choice) and tab.is_visible(css("dialog.confirm")) {
      answer(tab, choice)
    }

    after = ann.send(Server.neighbors.history(1303))
    if note.char_count() > 300 {
      expect after == before and tab.value(note_field) == note
      expect tab.is_visible("Keep the note to 300 characters.")
      return
    }

    expect after[1..] == before and after[0].note == note
    tab.click(css("a[href='/propose/1203']"))
    expect tab.value(note_field) == "" and not tab.is_visible("Discard")
    tab.reload()
    expect tab.value(note_field) == "" and not tab.is_visible("Discard")
  })
}

test "hours that are drawn don't stop a proposal to end, and stay on the device"
    with scenarios, test_tabs {
  play(() => {
    (bo, ann) = bo_and_ann_agreed(:practice_plan)
    tab = bo.open_tab("/propose/1203")
    tab.click("Practice you get")
    tab.click("Thursday 18:00")
    tab.type(note_field, "Sorry")
    if each(true, false) { wait(2s) }
    tab.click("Propose ending it")
    answer(tab, "Propose it")
    expect open(ann, 1303) == Terms {}
    if each(true, false) { tab.reload() }
    tab.click("Choose other hours with 1203")
    expect tab.has_text(css(".balance"), "You get 11 hours and give 10.")
    expect tab.value(note_field) == "" and looks_at(ann, 1303).note == "Sorry"
  })
}

test "the neighbor's new proposal to end is accepted by its own button, and by no other"
    with scenarios, test_tabs {
  is_asking = each(true, false)
  play(() => {
    (bo, ann) = bo_and_ann_agreed(:practice_plan)
    tab = bo.open_tab("/propose/1203")
    tab.type(note_field, "Sorry")
    if is_asking { tab.click("Propose ending it") }
    proposes(ann, 1303, Terms {})
    wait(3s)
    if is_asking {
      answer(tab, "Propose it")
      expect tab.has_text(css("body"), "has changed since") and not agreed(bo, 1203).is_empty()
    }

    tab.click("Accept ending it")
    answer(tab, "Accept")
    expect agreed(bo, 1203).is_empty() and newest_note(ann, 1303) == ["“Sorry”"]
  })
}
