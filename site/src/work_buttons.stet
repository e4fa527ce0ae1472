// What a mechanic can do with a job or a defect: claim it, hand it back and sign it off.
import avatar { Avatar }
import calls { Seen }
import widgets/dialog { AlertDialog }
import widgets/relative_time { RelativeTime }
import widgets/toasts
import ../../share/schedule { unconfirmed_trips }
import ../../src/access { WorkAction }
import ../../src/account { Signature }
import ../../src/defects { DefectCard, ShownDefect }
import ../../src/jobs { JobCard, ShownJob }
import ../../src/repairs
import ../../src/workshop
import ./defect_views { DefectInFull }
import ./layout { Field }
import ./question { Question }

pub view WorkButtons(job: ShownJob) {
  live decision = calls.deciding_on(job.card)
  live name = "{job.schedule.title} on {job.trailer.number}"
  var is_signing = false

  <ClaimButtons
    name={@name}
    claimed={job.claimed}
    actions={job.actions}
    on.claim_it={await Server.workshop.claim_job(@decision.seen)}
    on.hand_back={await Server.workshop.hand_back(@decision.seen)}
    on.sign_off={@is_signing = true}
  />
  if @is_signing {
    <SignOffDialog name={@name} seen={@decision.seen} on.close={@is_signing = false}/>
  }
}

pub view RepairButtons(defect: ShownDefect) {
  live decision = calls.deciding_on(defect.card)
  live name = "{defect.fault} on {defect.trailer.number}"
  var is_signing = false

  <ClaimButtons
    name={@name}
    claimed={defect.claimed}
    actions={defect.actions}
    on.claim_it={await Server.repairs.claim_defect(@decision.seen)}
    on.hand_back={await Server.repairs.hand_back(@decision.seen)}
    on.sign_off={@is_signing = true}
  />
  if @is_signing {
    <RepairDialog defect={defect} seen={@decision.seen} on.close={@is_signing = false}/>
  }
}

view ClaimButtons(
  name: Text,
  claimed: Signature?,
  actions: [WorkAction],
  on.claim_it,
  on.hand_back,
  on.sign_off,
) {
  if claimed is some(mechanic) {
    <div class="mechanic">
      <Avatar name={mechanic.name}/>
      <span>
        <b>{mechanic.name}</b>
        <small>"Claimed "<RelativeTime at={mechanic.at} is_past={true}/></small>
      </span>
    </div>
  }
  if actions.has(:claim_it) {
    <button aria-label="Claim {name}" on.click={await on.claim_it()}>"Claim"</button>
  }
  if actions.has(:hand_back) {
    <button class="ghost" aria-label="Hand back {name}" on.click={await on.hand_back()}>
      "Hand back"
    </button>
  }
  if actions.has(:sign_off) {
    <button class="primary" aria-label="Sign off {name}" on.click={on.sign_off()}>
      "Sign off"
    </button>
  }
}

view SignOffDialog(name: Text, seen: Seen<JobCard>, on.close) {
  var was_earlier = false
  var asked: Text? = none

  <AlertDialog aria-label="Sign off a job" on.close={on.close()}>
    <form
      on.submit={
        confirmed = @asked.take()
        await Server.workshop.sign_off(seen, form, confirmed_question: confirmed) catch e {
          if e.code != unconfirmed_trips { fail e }
          @asked = e.message
          return
        }
        toasts.show("{name} is signed off.", kind: :success)
        on.close()
      }
    >
      <h2>{name}</h2>
      <label>
        "Notes"
        <textarea
          name="note"
          placeholder="What you found, and any parts that you used"
          autofocus
        ></textarea>
      </label>
      <label><input type="checkbox" checked={edit @was_earlier}/>"I finished it earlier"</label>
      if @was_earlier {
        <Field
          label="Finished"
          hint="Trips since then count toward the next service."
          name="done_at"
          type="datetime-local"
          required
        />
      }
      <footer>
        <button type="button" on.click={on.close()}>"Cancel"</button>
        <button class="primary">"Sign it off"</button>
      </footer>
      if @asked is some(question) {
        <Question
          title="Did you finish it just now?"
          detail={question}
          accept="Yes, sign it off"
          decline="No, go back"
          on.decline={@asked = none}
        />
      }
    </form>
  </AlertDialog>
}

view RepairDialog(defect: ShownDefect, seen: Seen<DefectCard>, on.close) {
  <AlertDialog aria-label="Sign off a repair" on.close={on.close()}>
    <form
      on.submit={
        await Server.repairs.sign_off(seen, form)
        toasts.show("The repair on {defect.trailer.number} is signed off.", kind: :success)
        on.close()
      }
    >
      <h2>"Repair on {defect.trailer.number}"</h2>
      <DefectInFull defect={defect}/>
      <label>"What was done?" <textarea name="note" required autofocus></textarea></label>
      <footer>
        <button type="button" on.click={on.close()}>"Cancel"</button>
        <button class="primary">"Sign it off"</button>
      </footer>
    </form>
  </AlertDialog>
}
