// The proof that a request that she has sent is never taken as approved. None of this is ever run.
import ./answer { Answer }
import ./approvals { Approval }
import ./question { Question }
import ./soonest { no_plan_ends_sooner }

// These two answers are to questions that differ only in what she has marked. They have the same
// classes and graduation, and need the same approvals. Only a late drop depends on when she asks.
pub proof fn a_mark_approves_nothing(one: Answer, other: Answer) {
  require identical(one.question, Question { ..other.question, sent: one.question.sent })
  claim one.classes == other.classes and one.plan.last_term() == other.plan.last_term()
  claim (one.verdict is :yes) == (other.verdict is :yes)
  claim every approval: Approval {
    approval == :late_drop or one.approvals.has(approval) == other.approvals.has(approval)
  }

  no_plan_ends_sooner(one, other.plan)
  no_plan_ends_sooner(other, one.plan)
}
