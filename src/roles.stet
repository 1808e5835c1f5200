// Who may do what. A role includes the ones below it.
import json { Json }
import server/http
import server/verbs

// `level` is saved with each account, so it mustn't change.
pub table Role | level: Int {
  auditor      | 0  // reads everything
  clerk        | 1  // also keeps the records
  admin        | 2  // also manages accounts and the robot's keys
}

pub Role is Json

// A handler takes one of these as its caller.
pub type Auditor = http.SignedIn<Text>
pub type Clerk = verbs.HasRole<Text, 1>
pub type Admin = http.Staff<Text>

// The robot's key has no role, and is refused by any route that isn't in a group like this.
pub const people_and_robot = http.Options { caller_kinds: ["_", "team_key"] }
pub const robot_only = http.Options { caller_kinds: ["team_key"] }

// The library gives this prefix to a team's keys alone, and the robot is the only team.
pub fn is_robot(caller_id: Str) -> Bool { caller_id.starts_with("key:") }

expect Role.clerk.level == 1  // as in Clerk, whose type needs a plain number
