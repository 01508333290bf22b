// The rules for one clerk on one task, stated for proofs. Nothing here runs, and it shares no
// function with the code that's proved to follow it.
import ./status { Status }

// Whether a critical error in the item at `faulty` recalls the item at `other`. No clean audit lies
// between them if `other` is the later one, so all later unchecked work is recalled.
pub spec fn is_recalled(statuses: [Status], faulty: Int, other: Int) -> Bool {
  require 0 <= faulty < statuses.size and 0 <= other < statuses.size

  statuses[other] is :unchecked
    and every between in other + 1..faulty { statuses[between] is not :audited(:clean) }
}
