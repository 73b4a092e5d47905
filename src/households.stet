// A household's own hours, and how it introduces itself to its neighbors.
import calls { Edit }
import server/backend { Now, User }
import ../share/marks { Marks }
import ./access
import ./state { Household, State }
import ./trades

pub type Introduction = state.Introduction

pub data Profile { introduction: Introduction, marks: Marks }

fn profile_of(household: Household) -> Profile {
  Profile { introduction: household.introduction, marks: household.marks }
}

export query profile(user: User, db: State) -> Profile {
  profile_of(access.own_household(db, access.member(db, user)))
}

// allow(mass-assignment): A household sets all of its own marks.
export mutation save(user: User, edit db: State, now: Now, change: Edit<Profile>) -> Profile {
  member = access.member(db, user)
  saved = access.own_household(db, member)
  Profile { introduction, marks } = change.over(profile_of(saved))
  db.put_household(member.unit, Household { ..saved, introduction, marks })
  if access.link(db, member, :below) is some(below) {
    trades.drop_if_not_offered(edit db, below, now)
  }

  if access.link(db, member, :above) is some(above) {
    trades.drop_if_not_offered(edit db, above, now)
  }

  Profile { introduction, marks }
}
