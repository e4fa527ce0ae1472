// A job as a card, with a gauge of how much of its distance has been run.
import locale
import ../../share/schedule { Urgency, Wear }
import ../../src/jobs { ShownJob }
import ./plates { PlateLink }
import ./wording { km, km_to_go }

// The children go at the foot of the card.
pub view JobTile(job: ShownJob, shows_trailer: Bool = false, children: view()) {
  <li class="card job">
    <div class="heading">
      if shows_trailer { <PlateLink trailer={job.trailer}/> }
      <h3>{job.schedule.title}</h3>
      <span class="badge {tone(job.wear.urgency())}">{km_to_go(job.wear.km_left())}</span>
    </div>
    <Gauge wear={job.wear}/>
    <p class="count">
      <span>"{job.wear.run_km.with_commas()} of {km(job.wear.every_km)}"</span>
      <span>"Last done {locale.moment_date(job.last_done)}"</span>
    </p>
    children()
  </li>
}

// The card says the same in words, so a screen reader skips this.
view Gauge(wear: Wear) {
  <div class="gauge" aria-hidden="true">
    <div
      class="fill-{wear.urgency().name}"
      style.width="{min(wear.run_km, wear.every_km) * 100 / wear.every_km}%"
    ></div>
  </div>
}

table tone(urgency: Urgency) -> Literal {
  :due  => "danger"
  :soon => "warning"
  :fine => "success"
}
