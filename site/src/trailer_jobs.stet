// The jobs on a trailer's screen, where the manager sets them.
import calls
import icons { Icon }
import widgets/dialog
import widgets/menus { Menu, MenuItem }
import ../../src/jobs { ShownJob }
import ./job_forms { EditJobDialog, NewJobDialog }
import ./job_tile { JobTile }
import ./work_buttons { JobButtons }

pub view TrailerJobs(trailer_id: Text, shown: [ShownJob], may_manage: Bool) {
  var is_adding = false

  <section>
    <header>
      <h2>"Jobs"</h2>
      if may_manage {
        <button class="primary" on.click={@is_adding = true}>
          <Icon name={icons.plus}/>"Set a job"
        </button>
      }
    </header>
    if shown.is_empty() {
      <p class="empty">"No jobs are set for this trailer, so nothing will ever fall due."</p>
    }
    <ul class="tiles">
      for job in shown {
        <JobTile job={job}>
          <div class="tile-buttons">
            <JobButtons job={job}/>
            if may_manage { <JobMenu job={job}/> }
          </div>
        </JobTile>
      }
    </ul>
  </section>
  if @is_adding {
    <NewJobDialog trailer_id={trailer_id} on.close={@is_adding = false}/>
  }
}

view JobMenu(job: ShownJob) {
  live decision = calls.deciding_on(job.schedule)
  var is_editing = false

  action remove() {
    skip if running

    question = "Remove “{job.schedule.title}” from {job.trailer.number}?"
    if await dialog.confirm(
      question,
      detail: "Its sign-offs will stay in the history.",
      accept: "Remove it",
      is_destructive: true,
    ) {
      await Server.jobs.remove(job.id, @decision.seen)
    }
  }

  <Menu class="ghost icon small" aria-label="More for {job.schedule.title}">
    view label() { <Icon name={icons.ellipsis}/> }
    <MenuItem on.click={@is_editing = true}>"Edit job"</MenuItem>
    <MenuItem on.click={remove()}>"Remove job"</MenuItem>
  </Menu>
  if @is_editing {
    <EditJobDialog job={job} on.close={@is_editing = false}/>
  }
}
