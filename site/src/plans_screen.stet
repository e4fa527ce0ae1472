// Every planned trip.
import icons { Icon }
import ../../src/account
import ../../src/outlooks
import ./plan_tile { PlanTile }
import ./shell { Shell }

view PlansScreen() at "/plans" in Shell {
  live me = await Server.account.me()
  live planned = await Server.outlooks.list()

  <title>"Plans"</title>
  <header>
    <hgroup>
      <h1>"Plans"</h1><p>"See what would fall due on the road before you hook up."</p>
    </hgroup>
    if @me.may_drive {
      <a class="button primary" href="/plans/new"><Icon name={icons.plus}/>"Plan a trip"</a>
    }
  </header>
  if @planned.is_empty() { <p class="empty">"No trips are planned."</p> }
  <ul class="tiles broad">
    for plan in @planned { <PlanTile plan={plan}/> }
  </ul>
}
