// A proof that agreements are secret, which nothing calls. It answers each query that reads talks
// or agreements, replaces those of any pair that the user isn't in, and answers it again.
import server/backend { User }
import server/private_rows { Private }
import ../share/terms { Terms }
import ../share/tower { Unit }
import ./neighbors
import ./state { State }
import ./talks { Talks }

// A refusal could give a secret away too, so it's compared as a reply is.
type Outcome<T, E> = replied(T) | refused(E)

fn outcome<T, E>(query: fn() -> T fails E) -> Outcome<T, E> {
  :replied(query() catch refusal { return :refused(refusal) })
}

pub fn other_pairs_make_no_difference(
  edit db: State,
  user: User,
  asked: Unit,
  pair: (Unit, Unit),
  take other_talks: Private<Talks>,
  take other_agreement: Private<Terms>,
) -> ProofOnly<Bool> fails nothing {
  claim result

  if db.home_of(user.id) is some(unit) and (unit == pair.0 or unit == pair.1) {
    return proof_only(true)
  }

  home = outcome(() => neighbors.home(user, db))
  one = outcome(() => neighbors.one(user, db, asked))
  history = outcome(() => neighbors.history(user, db, asked))

  db.talks.put(pair, other_talks)
  db.agreements.put(pair, other_agreement)
  home_after = outcome(() => neighbors.home(user, db))
  one_after = outcome(() => neighbors.one(user, db, asked))
  history_after = outcome(() => neighbors.history(user, db, asked))
  proof_only(
    identical(home, home_after) and identical(one, one_after) and identical(history, history_after)
  )
}
