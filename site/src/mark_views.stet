// What points out a plan that may have been left behind.
import ../../src/marks { Lookalike }
import ./wording { summary }

pub view Mark() { <span class="badge warning">"May already be logged"</span> }

pub view Lookalikes(trips: [Lookalike]) {
  if not trips.is_empty() {
    <div class="card caution lookalikes">
      <Mark/>
      <p>
        "One of its trailers is in the log at these times. If that was this trip, its driver or the workshop manager should cancel the plan, or forecasts will count it twice."
      </p>
      <ul class="list">
        for trip in trips {
          <li>
            <div>
              <a href="/trips/{trip.id}">{trip.shown.journey.route()}</a>
              <small>{summary(trip.shown)}</small>
            </div>
          </li>
        }
      </ul>
    </div>
  }
}
