// A forecast: where each trailer's jobs would fall due, and which spares would make the journey.
import ../../src/forecast { FallingDue, Forecast, Obstacle, Outlook }
import ./defect_views { DefectLine, Repeats }
import ./plates { PlateLink }
import ./wording { km }

// The children go at the end of the card's heading.
pub view OutlookCard(outlook: Outlook, trip_km: Int, children: view()) {
  <li class="card outlook">
    <div class="heading">
      <PlateLink trailer={outlook.trailer}/>
      <span class="kind">{outlook.kind.label}</span>
      <Verdict outlook={outlook}/>
      children()
    </div>
    <Defects outlook={outlook}/>
    if not outlook.falling_due.is_empty() {
      <RouteStrip falling_due={outlook.falling_due} trip_km={trip_km}/>
      <ul class="falling-due">
        for due in outlook.falling_due.sorted_by(it => it.after_km) {
          <li><b>{due.title}</b>" {timing(due)}"</li>
        }
      </ul>
    } else if not outlook.is_off_the_road {
      <p class="muted">{margin(outlook)}</p>
    }
    if outlook.planned_km > 0 {
      <p class="muted">"It has {km(outlook.planned_km)} of planned trips before this one."</p>
    }
    if outlook.obstacle is some(obstacle) { <p class="warning">{describe(obstacle)}</p> }
  </li>
}

view Defects(outlook: Outlook) {
  for defect in outlook.defects.sorted_by(it => it.severity is :safe) {
    <DefectLine fault={defect.fault} severity={defect.severity}/>
    <Repeats repeats={defect.repeats}/>
  }
}

view Verdict(outlook: Outlook) {
  if outlook.is_off_the_road { <span class="badge danger">"Off the road"</span> }
  if not outlook.falling_due.is_empty() {
    <span class="badge danger">
      {outlook.falling_due.size.with_noun("job falls due", "jobs fall due")}
    </span>
  } else if outlook.km_left_on_arrival is not none and not outlook.is_off_the_road {
    <span class="badge success">"Makes the distance"</span>
  }
}

// The road is red from where the first job falls due, and has a post for each job.
view RouteStrip(falling_due: [FallingDue], trip_km: Int) {
  clear_km = falling_due.map(due => due.after_km).min() else trip_km

  <div aria-hidden="true">
    <div class="strip">
      <div class="clear" style.width="{clear_km * 100 / trip_km}%"></div>
      for due in falling_due {
        <div class="post" style.left="{due.after_km * 100 / trip_km}%"></div>
      }
    </div>
    <div class="ends"><small>"0"</small><small>{km(trip_km)}</small></div>
  </div>
}

pub view Spares(forecast: Forecast) {
  if forecast.spares.is_empty() {
    <p class="empty">"No spare trailer could make the whole journey."</p>
  }
  <ul class="list spares">
    for spare in freshest_first(forecast.spares) key spare.trailer.id {
      <TrailerLine outlook={spare} remark={margin(spare)}><Defects outlook={spare}/></TrailerLine>
    }
  </ul>
  if not forecast.ruled_out.is_empty() {
    <details>
      <summary>"Why not the others?"</summary>
      <ul class="list ruled-out">
        for other in forecast.ruled_out key other.trailer.id {
          <TrailerLine outlook={other} remark={objection(other)}/>
        }
      </ul>
    </details>
  }
}

view TrailerLine(outlook: Outlook, remark: Str, children: view()) {
  <li>
    <PlateLink trailer={outlook.trailer}/>
    <div>{outlook.kind.label}<small>{remark}</small>children()</div>
  </li>
}

// A trailer with no jobs comes last, since nothing is known about its condition.
pub fn freshest_first(spares: [Outlook]) -> List<Outlook> {
  spares.sorted_by(spare => -(spare.km_left_on_arrival else 0))
}

fn timing(due: FallingDue) -> Text {
  if due.after_km == 0 { "is due before it leaves" } else { "falls due {km(due.after_km)} in" }
}

fn margin(outlook: Outlook) -> Text {
  left = outlook.km_left_on_arrival else return "It has no jobs set."
  "It arrives with {km(left)} to its next job."
}

fn objection(outlook: Outlook) -> Text {
  if outlook.is_off_the_road {
    faults = outlook.defects.filter(it => it.severity is :unsafe).map(it => "“{it.fault.trim()}”")
    return "It's off the road for {faults.join(" and ")}."
  }

  if outlook.obstacle is some(obstacle) { return describe(obstacle) }
  outlook.falling_due.map(due => "{due.title} {timing(due)}.").join(" ")
}

fn describe(obstacle: Obstacle) -> Text {
  match obstacle {
    :retired => "It has been retired."
    :booked(route) => "It's booked from {route} at that time."
    :in_workshop => "It's in the workshop now."
  }
}
