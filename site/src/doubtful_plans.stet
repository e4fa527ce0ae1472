// What points out a plan that may have been left behind.
import ../../src/lookalikes { Lookalike }
import ../../src/outlooks
import ./wording { summary }

pub view LooksLogged() { <span class="badge warning">"May already be logged"</span> }

pub view Lookalikes(trips: [Lookalike]) {
  if not trips.is_empty() {
    <div class="card caution lookalikes">
      <LooksLogged/>
      <p>
        "One of its trailers is in the log at these times. If that was this trip, its driver or the workshop manager should cancel the plan, or forecasts will count it twice."
      </p>
      <ul class="list">
        for trip in trips {
          <li>
            <div>
              <a href="/trips/{trip.id}">{trip.shown.journey.route()}</a>
              <small>{summary(trip.shown)}</small>
            </div>
          </li>
        }
      </ul>
    </div>
  }
}

// This goes above a forecast. `plan_id` is the plan that that's for, if it has been saved.
pub view DoubtfulPlans(plan_id: Text?, departure: Moment, trailer_ids: List<Text>) {
  live found = Server.outlooks.doubtful(plan_id, departure, trailer_ids)

  if @found is some(plans) and not plans.is_empty() {
    <div class="card caution doubtful">
      <p>"These earlier plans count in this forecast until they're logged or cancelled."</p>
      <ul class="list">
        for plan in plans {
          <li>
            <div>
              <div class="row">
                <a href="/plans/{plan.id}">{plan.shown.journey.route()}</a>
                if plan.looks_logged { <LooksLogged/> }
                if plan.is_past { <span class="badge warning">"Past its time"</span> }
              </div>
              <small>{summary(plan.shown)}</small>
            </div>
          </li>
        }
      </ul>
    </div>
  }
}
