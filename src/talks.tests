import ../share/terms { Share }

// Upstairs takes one step after another, and this returns the times of those that are mailed.
fn mailed_times(edit talks: Talks, gap: Duration, steps: [Step]) -> List<Moment> {
  var times = List<Moment>()
  for step in steps {
    at = (talks.history.last()?.at else Moment.epoch()) + gap
    talks.record(Event { at, side: :upstairs, step, terms: Terms {} })
    if talks.is_news_from(:upstairs) { times.push(at) }
  }

  times
}

test "a household that overflows the history still can't mail twice in a day" {
  (gap, between_proposals) = (each(1m, 29m, 30m, 1h), each(0, 1, 49, 60))
  steps = List.filled_by(200, i => {
    if i % (between_proposals + 1) == 0 { Step.proposed } else { Step.declined }
  })

  var talks = Talks {}
  times = mailed_times(edit talks, gap, steps)
  expect times[0] == Moment.epoch() + gap
  for i in 1..times.size { expect times[i] - times[i - 1] >= 24h }
}

test "with a full history, mail starts again after an answer, or a day with no proposal" {
  var talks = Talks {}
  expect mailed_times(edit talks, 1m, List.filled(60, Step.proposed)).size == 1
  expect mailed_times(edit talks, 24h, [:proposed]).size == 1
  talks.decline(:downstairs, Terms {}, talks.history[49].at)
  expect mailed_times(edit talks, 13h, [:proposed, :proposed, :proposed]).size == 2
}

type TradeNumber = Int where 0 <= it < 60

fn numbered(number: TradeNumber) -> Terms {
  share = Share { quiet: Set.of([number]) }
  Terms { for_upstairs: share, for_downstairs: share }
}

// Each of `later` is declined, or else is an agreement that's ended.
test "the last 54 trades to be declined or ended are remembered" (
  later: List<(TradeNumber, Bool)>,
) {
  var talks = Talks {}, latest = Deque<TradeNumber>()
  for (number, is_declined) in List.filled_by(54, i => (TradeNumber(i), true)) + later {
    if is_declined {
      talks.decline(:upstairs, numbered(number), Moment.epoch())
    } else {
      for side in Side.all {
        ending = Event { at: Moment.epoch(), side, step: :proposed, terms: Terms {} }
        talks = talks.after_accepting(ending, agreed: numbered(number))
      }
    }

    latest.push_back(number)
    if latest.size > 54 { _ = latest.pop_front() }
  }

  for number in latest { expect talks.passed.has(numbered(number)) }
  expect talks.passed.size <= 54
}

// The list is full, so a new trade pushes out the oldest, and one that's there moves to the end.
test "undoing a decline leaves what's passed over exactly as it was" (number: TradeNumber) {
  var talks = Talks { passed: List.filled_by(54, i => numbered(TradeNumber(i))) }
  before = copy talks.passed
  talks.decline(:upstairs, numbered(number), Moment.epoch())
  talks.undo(Moment.epoch())
  expect talks.passed == before
}
