// Who may do what. The calendar is one team's, so every engineer may read all of it.
import json { Json }
import server/http
import server/verbs

// A role may do all that those of a lower rank may. The rank is what an account stores.
pub table Role | rank: Int {
  outsider     | 0
  engineer     | 1
  reviewer     | 2
  admin        | 3
}

pub Role is Json

pub fn role_of(rank: Int) -> Role {
  Role.all.first_where(role => role.rank == rank) else panic("an account stores a role's rank")
}

// A handler's first parameter is one of these.
pub type Engineer = verbs.HasRole<Text, 1>
pub type Reviewer = verbs.HasRole<Text, 2>
pub type Admin = http.Staff<Text>

pub fn is_at_least(rank: Int, role: Role) -> Bool { rank >= role.rank }

// Who may cancel an experiment, stop it, change its deadline or add a part to it.
pub fn may_manage(user_id: Str, rank: Int, owner: Str) -> Bool {
  is_at_least(rank, if user_id == owner { :engineer } else { :reviewer })
}
