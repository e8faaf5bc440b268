// Finds the first reason why a plan can't be machined as it's written. Each kind of fault has a
// module, with a `first` that finds it and an `is_first` that says what's true of the one found.
import ./machining { has_no_wrong_shift, is_in_order, is_machinable }
import ./miss { Miss }
import ./plan { Plan }
import ./reversal { Reversal }
import ./survey { Survey }
import ./wrong_shift { WrongShift }

pub type Fault = wrong_shift(WrongShift) | reversal(Reversal) | miss(Miss)

pub fn find(plan: Plan) -> Fault? {
  claim (result is none) == is_machinable(plan)
  claim if result is some(:wrong_shift(found)) { wrong_shift.is_first(plan, found) }
  claim if result is some(:reversal(found)) {
    has_no_wrong_shift(plan, plan.steps.size) and reversal.is_first(plan, found)
  }

  claim if result is some(:miss(found)) {
    has_no_wrong_shift(plan, plan.steps.size)
      and is_in_order(plan, plan.surfaces.size)
      and miss.is_first(plan, found)
  }

  survey = Survey(plan)
  if wrong_shift.first(survey) is some(found) { return :wrong_shift(found) }
  if reversal.first(survey) is some(found) { return :reversal(found) }
  :miss(try miss.first(survey))
}
