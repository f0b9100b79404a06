// The goal that's planned while links are drawn.
import ./editor { editor }
import ./rules/plan { Leg, Plan, can_plan_answer }
import ./rules/puzzle { Goal }

pub helper planner(goals: [Goal], links: editor, is_drawing: Bool) {
  // It's kept, but hidden, while the ages play.
  var plan: Plan? = none

  // A plan is for one of this sky's goals, and follows an answer only while there is one.
  tested claim if @plan is some(plan) {
    goals.has(plan.goal) and (plan.leg == :greeting or @has_answer)
  }

  pub live shown = if is_drawing { @plan } else { none }
  pub live has_answer = @plan is some(plan) and can_plan_answer(plan.goal, links.network)

  // A goal that's planned already keeps its message.
  pub fn set_goal(goal: Goal?) {
    claim never uses Storage

    if @plan?.goal != goal { @plan = goal.map(it => Plan { goal: it }) }
  }

  pub fn toggle(goal: Goal) {
    set_goal(if @plan?.goal == goal { none } else { goal })
  }

  pub fn set_leg(leg: Leg) {
    claim never uses Storage

    if edit @plan is some(plan) { plan.leg = leg }
  }

  pub fn drop_answer_if_gone() {
    if not @has_answer { set_leg(:greeting) }
  }
}
