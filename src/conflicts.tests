// The warnings that a household gets when its trades with its two neighbors conflict.
import test_tabs { becomes_true, css }
import server/scenarios { TestClient }
import ../share/marks { Marks }
import ../share/terms { Share, Terms }
import ../share/tower { Unit }
import ../share/week { Hour, hours_on }
import ./helpers/casts { bo_and_ann, bo_and_ann_agreed }
import ./helpers/moving { moved_in }
import ./helpers/sample_hours { pianists, sunday_for }
import ./helpers/trading {
  accepts, agree_on, agreed, declines, household, open, proposes, set_marks,
}
import ./main { play }

test "a household is warned, and nobody else, when its two neighbors' hours conflict"
    with scenarios, test_tabs {
  play(() => {
    ((bo, ann), cy) = (bo_and_ann_agreed(:sunday_trade), moved_in("cy", 1403))
    set_marks(bo, pianists().adding(:can_keep_quiet, hours_on([:wednesday], 17, 18)))
    set_marks(cy, Marks {
      need_quiet: hours_on([:wednesday], 17, 19),
      noise_is_fine: hours_on([:friday], 9, 10),
    })

    tab = bo.open_tab("/")
    expect tab.texts(css(".caution"))
      == ["You'd keep quiet in practice hours that you have from 1203: Wednesday 17:00–18:00."]
    expect cy.open_tab("/").count(css(".caution")) == 0

    tab.click("Accept with 1403")
    accepts(cy, 1303)
    tab.visit("/propose/1203")
    expect tab.texts(css(".caution")) == [
      "You've promised 1403 quiet in some of your practice hours: Wednesday 17:00–18:00.",
      "1403 needs quiet in some of your practice hours: Wednesday 18:00–19:00.",
    ]

    set_marks(ann, Marks {})
    expect ann.open_tab("/").has_text(css(".caution"), "Your hours no longer offer all of this.")
  })
}

test "a household that accepts two conflicting trades before either neighbor has is warned"
    with scenarios, test_tabs {
  play(() => {
    ((bo, ann), cy) = (bo_and_ann(:sunday_trade), moved_in("cy", 1403))
    set_marks(bo, pianists().adding(:can_keep_quiet, hours_on([:wednesday], 17, 18)))
    set_marks(cy, Marks {
      need_quiet: hours_on([:wednesday], 17, 18),
      noise_is_fine: hours_on([:friday], 9, 10),
    })

    proposes(bo, 1203, sunday_for(:wednesday))
    tab = bo.open_tab("/")
    expect tab.texts(css(".above .caution"))
      == ["You'd keep quiet in practice hours that you've asked 1203 for: Wednesday 17:00–18:00."]

    tab.click("Accept with 1403")
    expect tab.texts(css(".below .caution"))
      == ["You've offered 1403 quiet in some of your practice hours: Wednesday 17:00–18:00."]

    accepts(ann, 1303)
    accepts(cy, 1303)
    expect becomes_true(5s, () => tab.count(css(".agreement")) == 2)
    expect tab.texts(css(".caution"))
      == ["You've promised 1403 quiet in some of your practice hours: Wednesday 17:00–18:00."]
  })
}

// ## At every stage of both trades

// Bo in 1303 gets practice from one neighbor, and keeps quiet for the other in the same hour.
// Nobody needs quiet, so the app suggests nothing.

// How far a trade has got. The last two also have other terms, which conflict with nothing.
table Stage         | is_shown: Bool | has_bo_accepted: Bool {
  never_proposed    | false          | false
  awaiting_bo       | true           | false
  awaiting_neighbor | true           | true
  agreed            | true           | true
  bo_revises_to_it  | true           | true
  bo_revises_away   | true           | true
}

fn trade_with(unit: Unit, bo_gets: Share, bo_gives: Share) -> Terms {
  if unit < 1303 {
    Terms { for_upstairs: bo_gets, for_downstairs: bo_gives }
  } else {
    Terms { for_upstairs: bo_gives, for_downstairs: bo_gets }
  }
}

fn quiet(hour: Hour) -> Share { Share { quiet: Set.of([hour]) } }
fn practice(hour: Hour) -> Share { Share { practice: Set.of([hour]) } }

fn reach(stage: Stage, bo: TestClient, neighbor: TestClient, unit: Unit, terms: Terms) {
  if open(bo, unit) is not none { declines(bo, unit) }
  if not agreed(bo, unit).is_empty() { agree_on(Terms {}, bo, neighbor) }
  harmless = trade_with(unit, quiet(12), quiet(12))
  match stage {
    :never_proposed => {}
    :awaiting_bo => proposes(neighbor, 1303, terms)
    :awaiting_neighbor => proposes(bo, unit, terms)
    :agreed => agree_on(terms, bo, neighbor)
    :bo_revises_to_it => {
      agree_on(harmless, bo, neighbor)
      proposes(bo, unit, terms)
    }
    :bo_revises_away => {
      agree_on(terms, bo, neighbor)
      proposes(bo, unit, harmless)
    }
  }
}

// Once Bo has accepted one of the two, a single press of his could bind him to both.
test "the middle household is warned just when it has accepted one of two conflicting trades"
    with scenarios, test_tabs {
  set_time_limit(2m)
  (ann_unit, cy_unit) = each((1403, 1203), (1203, 1403))
  play(() => {
    marks = Marks { can_keep_quiet: Set.of([10, 11, 12]), noise_is_fine: Set.of([10, 11, 12]) }
    bo = household("bo", 1303, marks)
    (ann, cy) = (household("ann", ann_unit, marks), household("cy", cy_unit, marks))
    tab = bo.open_tab("/")
    for with_ann in Stage.all {
      reach(with_ann, bo, ann, ann_unit, trade_with(ann_unit, practice(10), practice(11)))
      for with_cy in Stage.all {
        reach(with_cy, bo, cy, cy_unit, trade_with(cy_unit, quiet(11), quiet(10)))
        tab.reload()
        cautions = tab.texts(css(".caution"))
        is_at_risk = with_ann.is_shown
          and with_cy.is_shown
          and (with_ann.has_bo_accepted or with_cy.has_bo_accepted)
        expect cautions.is_empty() != is_at_risk
        expect cautions.all(caution => caution.ends_with(": Monday 10:00–11:00."))
      }
    }
  })
}
