// All that the checks for faults need to know of a plan.
import ./history { History, is_history_of }
import ./plan { Plan }
import ./ruler { Ruler }

pub type Survey {
  pub readonly plan: read Plan,
  pub readonly history: History,
  pub readonly ruler: Ruler,
}
  claim is_history_of(@plan, @history) and @ruler.steps == @plan.steps

pub fn Survey.new(plan: Plan) -> Survey {
  claim identical(result.plan, plan)

  tracked = history.track(plan)
  ruler = Ruler(plan, tracked)
  Survey { plan, history: tracked, ruler }
}
