// One trailer, with its defects, its jobs and its history.
import extra/data_table { Query }
import widgets/dialog
import ../../share/searches
import ../../src/account
import ../../src/defects
import ../../src/history
import ../../src/jobs
import ../../src/journeys { TrailerTag }
import ../../src/trailers { ShownTrailer }
import ./shell { Shell }
import ./trailer_defects { TrailerDefects }
import ./trailer_forms { EditTrailerDialog }
import ./trailer_history { TrailerHistory }
import ./trailer_jobs { TrailerJobs }
import ./wording { km, when }

view TrailerScreen(
  id: Text,
  edit search: Text = "",
  edit page: Int = 1,
  edit page_size: Int = 25,
) at "/trailers/{id}" in Shell {
  live me = await Server.account.me()
  live trailer = await Server.trailers.one(id)
  live its_defects = await Server.defects.of_trailer(id)
  live its_jobs = await Server.jobs.of_trailer(id)
  live past = await Server.history.of_trailer(id, Query {
    search: if searches.is_too_long(@search) { "" } else { @search },
    page: @page,
    page_size: @page_size,
  })

  live details = @trailer.details

  <title>{@details.number}</title>
  <header>
    <hgroup>
      <h1>{@details.number}</h1>
      <p>
        {@details.kind.label}
        if not @details.description.is_blank() { " · {@details.description}" }
      </p>
    </hgroup>
    <Odometer total_km={@trailer.total_km}/>
    if @me.may_manage {
      <div class="row"><ManagerButtons id={id} trailer={@trailer}/></div>
    }
  </header>
  if @trailer.retired_at is some(retired_at) {
    <p class="alert">"This trailer was retired on {when(retired_at)}."</p>
  }
  if @trailer.is_off_the_road {
    <p class="alert danger">
      <span><b>"Off the road"</b>". It has an unsafe defect, so it can't be added to a plan."</span>
    </p>
  }
  <TrailerDefects
    trailer={TrailerTag { id, number: @details.number }}
    shown={@its_defects}
    is_retired={@trailer.retired_at is not none}
  />
  <TrailerJobs trailer_id={id} shown={@its_jobs} may_manage={@me.may_manage}/>
  <TrailerHistory
    found={@past}
    search={@search}
    on.query={(@search, @page, @page_size) = (value.search, value.page, value.page_size)}
  />
}

view Odometer(total_km: Int) {
  <div class="odometer" role="img" aria-label="{km(total_km)} in all">
    for i, digit in total_km.zero_pad(7).bytes key i { <span class="digit">"{Char(digit)}"</span> }
    <span class="unit">"km"</span>
  </div>
}

view ManagerButtons(id: Text, trailer: ShownTrailer) {
  var is_editing = false

  <button on.click={@is_editing = true}>"Edit"</button>
  if trailer.retired_at is none {
    <button
      on.click={
        detail = "Its jobs and defects will leave the board, and its history will stay."
        if await dialog.confirm(
          "Retire {trailer.details.number}?",
          detail: detail,
          accept: "Retire it",
        ) {
          await Server.trailers.set_retired(id, true)
        }
      }
    >
      "Retire"
    </button>
  } else {
    <button on.click={await Server.trailers.set_retired(id, false)}>"Bring back"</button>
  }
  if @is_editing {
    <EditTrailerDialog id={id} saved={trailer.details} on.close={@is_editing = false}/>
  }
}
