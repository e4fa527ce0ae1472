// What a mechanic can do with a job: claim it, hand it back and sign it off.
import avatar { Avatar }
import calls { Seen }
import widgets/dialog { AlertDialog }
import widgets/relative_time { RelativeTime }
import widgets/toasts
import ../../src/jobs { JobCard, ShownJob }
import ../../src/workshop
import ./layout { Field }

pub view WorkButtons(job: ShownJob) {
  live decision = calls.deciding_on(job.card)
  live name = "{job.schedule.title} on {job.trailer.number}"
  var is_signing = false

  if job.claimed is some(claimed) {
    <div class="mechanic">
      <Avatar name={claimed.name}/>
      <span>
        <b>{claimed.name}</b><small>"Claimed "<RelativeTime at={claimed.at} is_past={true}/></small>
      </span>
    </div>
  }
  if job.actions.has(:claim_it) {
    <button aria-label="Claim {@name}" on.click={await Server.workshop.claim_job(@decision.seen)}>
      "Claim"
    </button>
  }
  if job.actions.has(:hand_back) {
    <button
      class="ghost"
      aria-label="Hand back {@name}"
      on.click={await Server.workshop.hand_back(@decision.seen)}
    >
      "Hand back"
    </button>
  }
  if job.actions.has(:sign_off) {
    <button class="primary" aria-label="Sign off {@name}" on.click={@is_signing = true}>
      "Sign off"
    </button>
  }
  if @is_signing {
    <SignOffDialog name={@name} seen={@decision.seen} on.close={@is_signing = false}/>
  }
}

view SignOffDialog(name: Text, seen: Seen<JobCard>, on.close) {
  var was_earlier = false

  <AlertDialog aria-label="Sign off a job" on.close={on.close()}>
    <form
      on.submit={
        await Server.workshop.sign_off(seen, form)
        toasts.show("{name} is signed off.", kind: :success)
        on.close()
      }
    >
      <h2>{name}</h2>
      <label>
        "Notes"
        <textarea
          name="note"
          placeholder="What you found, and any parts that you used"
          autofocus
        ></textarea>
      </label>
      <label><input type="checkbox" checked={edit @was_earlier}/>"I finished it earlier"</label>
      if @was_earlier {
        <Field
          label="Finished"
          hint="Trips since then count toward the next service."
          name="done_at"
          type="datetime-local"
          required
        />
      }
      <footer>
        <button type="button" on.click={on.close()}>"Cancel"</button>
        <button class="primary">"Sign it off"</button>
      </footer>
    </form>
  </AlertDialog>
}
