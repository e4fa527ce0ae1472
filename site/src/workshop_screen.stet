// The board where mechanics pick up their work.
import icons { Icon }
import ../../src/account
import ../../src/board { Board, BoardDefect, BoardJob, Lane, NeededFor }
import ../../src/services { ShownSignOff }
import ./defect_views { DefectTile }
import ./doubtful_plans { LooksLogged }
import ./job_tile { JobTile }
import ./plates { PlateLink }
import ./shell { Shell }
import ./sign_off_parts { SignOffText, StrikeOutButton }
import ./wording { when }
import ./work_buttons { DefectButtons, JobButtons }

view WorkshopScreen() at "/workshop" in Shell {
  live me = await Server.account.me()
  live current = await Server.board.current()
  live recent = await Server.services.recent()

  <title>"Workshop"</title>
  <header>
    <hgroup>
      <h1>"Workshop"</h1>
      <p>
        "Jobs come onto the board as the trailers run up their distance, and defects as they're reported."
      </p>
    </hgroup>
  </header>
  if @current.job_count == 0 and @current.defects.is_empty() {
    <GettingStarted board={@current} may_manage={@me.may_manage}/>
  } else {
    <div class="lanes">
      for lane in Lane.all {
        <BoardLane
          lane={lane}
          jobs={@current.jobs.filter(entry => entry.lane == lane)}
          defects={@current.defects.filter(entry => entry.lane == lane)}
          looks_logged_ids={@current.looks_logged_ids}
        />
      }
    </div>
  }
  if not @recent.is_empty() { <LatestSignOffs recent={@recent}/> }
}

table heading(lane: Lane) -> Str {
  :due       => "Due now"
  :coming_up => "Coming up"
  :claimed   => "In the workshop"
}

table when_empty(lane: Lane) -> Str {
  :due       => "No job is waiting."
  :coming_up => "Nothing is close to due."
  :claimed   => "Nobody has claimed a job."
}

view BoardLane(lane: Lane, jobs: [BoardJob], defects: [BoardDefect], looks_logged_ids: [Text]) {
  count = jobs.size + defects.size

  <div class="lane lane-{lane.name}">
    <h2>"{heading(lane)} " <span class="tally">"{count}"</span></h2>
    if count == 0 { <p class="muted">{when_empty(lane)}</p> }
    <ul class="tiles">
      if lane is not :coming_up {
        <DefectTiles entries={defects} looks_logged_ids={looks_logged_ids}/>
      }
      for entry in jobs key entry.job.id {
        <JobTile job={entry.job} shows_trailer={true}>
          <Need needed_for={entry.needed_for} looks_logged_ids={looks_logged_ids}/>
          <div class="tile-buttons"><JobButtons job={entry.job}/></div>
        </JobTile>
      }
      if lane is :coming_up {
        <DefectTiles entries={defects} looks_logged_ids={looks_logged_ids}/>
      }
    </ul>
  </div>
}

view DefectTiles(entries: [BoardDefect], looks_logged_ids: [Text]) {
  for entry in entries key entry.defect.id {
    <DefectTile defect={entry.defect} shows_trailer={true}>
      <Need needed_for={entry.needed_for} looks_logged_ids={looks_logged_ids} is_defect={true}/>
      <div class="tile-buttons"><DefectButtons defect={entry.defect}/></div>
    </DefectTile>
  }
}

view Need(needed_for: NeededFor?, looks_logged_ids: [Text], is_defect: Bool = false) {
  need = needed_for else return
  words = if is_defect {
    "Booked for {need.destination} on"
  } else {
    "Needed for {need.destination} by"
  }

  <a class="need" href="/plans/{need.plan_id}">
    <Icon name={icons.signpost}/>"{words} {when(need.departure)}"
  </a>
  if looks_logged_ids.has(need.plan_id) {
    <div><small class="muted">"That plan: "</small><LooksLogged/></div>
  }
}

view GettingStarted(board: Board, may_manage: Bool) {
  <div class="empty">
    <Icon name={icons.wrench}/>
    <h2>"No jobs have been set yet"</h2>
    if not may_manage {
      <p>"The workshop manager sets each trailer's repeating jobs."</p>
    } else if board.trailer_count == 0 {
      <p>
        "Add your trailers and set their repeating jobs. Then invite your drivers and mechanics."
      </p>
    } else {
      <p>"Open a trailer, and say how far it may run between jobs."</p>
    }
    if may_manage {
      <a class="button primary" href="/trailers">"Go to the trailers"</a>
    }
  </div>
}

view LatestSignOffs(recent: [ShownSignOff]) {
  <section>
    <h2>"Latest sign-offs"</h2>
    <ul class="list">
      for sign_off in recent {
        <li>
          <PlateLink trailer={sign_off.trailer}/>
          <SignOffText sign_off={sign_off} byline="{sign_off.mechanic}, {when(sign_off.done_at)}"/>
          <StrikeOutButton sign_off={sign_off}/>
        </li>
      }
    </ul>
  </section>
}
