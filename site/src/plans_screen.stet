// Every planned trip.
import icons { Icon }
import extra/data_table/pagination { Pagination }
import ../../src/account
import ../../src/outlooks
import ./plan_tile { PlanTile }
import ./shell { Shell }

view PlansScreen(edit page: Int = 1) at "/plans" in Shell {
  live me = await Server.account.me()
  live planned = await Server.outlooks.list(@page)

  <title>"Plans"</title>
  <header>
    <hgroup>
      <h1>"Plans"</h1><p>"See what would fall due on the road before you hook up."</p>
    </hgroup>
    if @me.may_drive {
      <a class="button primary" href="/plans/new"><Icon name={icons.plus}/>"Plan a trip"</a>
    }
  </header>
  if @planned.plans.is_empty() { <p class="empty">"No trips are planned."</p> }
  <ul class="tiles broad">
    for plan in @planned.plans { <PlanTile plan={plan}/> }
  </ul>
  if @planned.page_count > 1 {
    <Pagination page={@planned.number} page_count={@planned.page_count} on.change={@page = value}/>
  }
}
