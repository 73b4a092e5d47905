// The households that scenes start with.
import server/scenarios { TestClient }
import ../../share/marks { Marks }
import ../../share/terms { Share, Terms }
import ../../share/week { Day, Hour, hours_on }
import ./moving { moved_in }
import ./sample_hours { anns_hours, bos_hours, nights, pianists, sleepers }
import ./trading { accepts, household, proposes, set_marks }

// What Bo in 1303 and Ann in 1203 have marked, by the trade that they're first suggested.
pub type Cast =
  | sunday_trade   // `sunday_for(:wednesday)`
  | practice_plan  // `their_plan()`

pub fn bo_and_ann(cast: Cast) -> (TestClient, TestClient) {
  (his, hers) = match cast {
    :sunday_trade => (pianists(), sleepers())
    :practice_plan => (bos_hours(), anns_hours())
  }

  (household("bo", 1303, his), household("ann", 1203, hers))
}

// The same two, once both have accepted that trade.
pub fn bo_and_ann_agreed(cast: Cast) -> (TestClient, TestClient) {
  (bo, ann) = bo_and_ann(cast)
  accepts(bo, 1203)
  accepts(ann, 1303)
  (bo, ann)
}

// Bo's other neighbor, who has a plan with him too.
pub fn gus_above() -> TestClient {
  household("gus", 1403, Marks {
    need_quiet: nights(),
    noise_is_fine: hours_on(Day.all[..4], 16, 21),
  })
}

// Ann has agreed with Bo above her, and trades Monday's last hour and Tuesday's first for quiet on
// Saturday with Cy below. A scene starts on Monday at 18:00 in Seoul.
pub fn ann_with_two_agreements() -> TestClient {
  ((_, ann), cy) = (bo_and_ann_agreed(:sunday_trade), moved_in("cy", 1103))
  (midnight, saturday) = (Set<Hour>.of([23, 24]), hours_on([:saturday], 9, 11))
  set_marks(ann, sleepers().adding(:can_keep_quiet, midnight))
  set_marks(cy, pianists())
  proposes(cy, 1203, Terms {
    for_upstairs: Share { quiet: saturday },
    for_downstairs: Share { quiet: midnight },
  })

  accepts(ann, 1103)
  ann
}
