// Bo in 1303 gets practice from one neighbor, and keeps quiet for the other in the same hour.
// Nobody needs quiet, so the app suggests nothing.
import test_tabs { css }
import server/scenarios { TestClient }
import ../share/marks { Marks }
import ../share/terms { Share, Terms }
import ../share/tower { Unit }
import ../share/week { Hour }
import ./helpers/moving { moved_in }
import ./households { set_marks }
import ./main { play }
import ./trades { accepts, agreed, declines, open, proposes }

// How far a trade has got. The last two also have other terms, which conflict with nothing.
table Stage         | is_shown: Bool | has_bo_accepted: Bool {
  never_proposed    | false          | false
  awaiting_bo       | true           | false
  awaiting_neighbor | true           | true
  agreed            | true           | true
  bo_revises_to_it  | true           | true
  bo_revises_away   | true           | true
}

fn offering_three_hours(name: Str, unit: Unit) -> TestClient {
  (member, hours) = (moved_in(name, unit), Set<Hour>.of([10, 11, 12]))
  set_marks(member, Marks { can_keep_quiet: hours, noise_is_fine: hours })
  member
}

fn trade_with(unit: Unit, bo_gets: Share, bo_gives: Share) -> Terms {
  if unit < 1303 {
    Terms { for_upstairs: bo_gets, for_downstairs: bo_gives }
  } else {
    Terms { for_upstairs: bo_gives, for_downstairs: bo_gets }
  }
}

fn quiet(hour: Hour) -> Share { Share { quiet: Set.of([hour]) } }
fn practice(hour: Hour) -> Share { Share { practice: Set.of([hour]) } }

fn reach(stage: Stage, bo: TestClient, neighbor: TestClient, unit: Unit, terms: Terms) {
  agree_on(Terms {}, bo, neighbor, unit)
  harmless = trade_with(unit, quiet(12), quiet(12))
  match stage {
    :never_proposed => {}
    :awaiting_bo => proposes(neighbor, 1303, terms)
    :awaiting_neighbor => proposes(bo, unit, terms)
    :agreed => agree_on(terms, bo, neighbor, unit)
    :bo_revises_to_it => {
      agree_on(harmless, bo, neighbor, unit)
      proposes(bo, unit, terms)
    }
    :bo_revises_away => {
      agree_on(terms, bo, neighbor, unit)
      proposes(bo, unit, harmless)
    }
  }
}

fn agree_on(terms: Terms, bo: TestClient, neighbor: TestClient, unit: Unit) {
  if open(bo, unit) is not none { declines(bo, unit) }
  if agreed(bo, unit) == terms { return }
  proposes(bo, unit, terms)
  accepts(neighbor, 1303)
}

// Once Bo has accepted one of the two, a single press of his could bind him to both.
test "the middle household is warned just when it has accepted one of two conflicting trades"
    with scenarios, test_tabs {
  set_time_limit(2m)
  (ann_unit, cy_unit) = each((1403, 1203), (1203, 1403))
  play(() => {
    bo = offering_three_hours("bo", 1303)
    (ann, cy) = (offering_three_hours("ann", ann_unit), offering_three_hours("cy", cy_unit))
    tab = bo.open_tab("/")
    for with_ann in Stage.all {
      reach(with_ann, bo, ann, ann_unit, trade_with(ann_unit, practice(10), practice(11)))
      for with_cy in Stage.all {
        reach(with_cy, bo, cy, cy_unit, trade_with(cy_unit, quiet(11), quiet(10)))
        tab.reload()
        cautions = tab.texts(css(".caution"))
        is_at_risk = with_ann.is_shown
          and with_cy.is_shown
          and (with_ann.has_bo_accepted or with_cy.has_bo_accepted)
        expect cautions.is_empty() != is_at_risk
        expect cautions.all(caution => caution.ends_with(": Monday 10:00–11:00."))
      }
    }
  })
}
