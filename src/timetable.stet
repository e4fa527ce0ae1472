// The planned trips, in the order in which they leave.
import ../share/journey { Journey }
import ./reckoning
import ./state { Plan, State }

// The plans and their ids, with the next to leave first.
pub fn in_order(db: State) -> List<(Text, Plan)> {
  claim are_in_order(result, db)

  db.plans.all().to_list().sorted_by(((_, plan)) => plan.journey.departure)
}

pub spec fn are_in_order(plans: [(Text, Plan)], db: State) -> Bool {
  is_permutation(plans, db.plans.entries()) and every i in 0..plans.size {
    every j in 0..i { plans[j].1.journey.departure <= plans[i].1.journey.departure }
  }
}

pub fn other_plans(db: State, plan_id: Str?) -> List<Journey> {
  claim is_permutation(result, reckoning.other_plans(db, plan_id))

  in_order(db).filter(((id, _)) => plan_id != id).map(((_, plan)) => plan.journey)
}
