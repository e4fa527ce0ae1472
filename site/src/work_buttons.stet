// What a mechanic can do with a job or a defect: claim it, hand it back and sign it off.
import avatar { Avatar }
import calls { Seen }
import widgets/dialog { AlertDialog }
import widgets/relative_time { RelativeTime }
import widgets/toasts
import ../../share/schedule { unconfirmed_trips }
import ../../src/access { WorkAction }
import ../../src/account { Signature }
import ../../src/defects { DefectCard, ShownDefect }
import ../../src/jobs { JobCard, ShownJob }
import ../../src/repairs
import ../../src/workshop
import ./defect_views { DefectInFull }
import ./layout { Field }
import ./question { Question }

pub view JobButtons(job: ShownJob) {
  live name = "{job.schedule.title} on {job.trailer.number}"

  <WorkButtons
    name={@name}
    card={job.card}
    claimed={job.claimed}
    actions={job.actions}
    on.claim_it={await Server.workshop.claim_job(value)}
    on.hand_back={await Server.workshop.hand_back(value)}
  >
    view sign_off(seen, dialog) {
      <ServiceDialog name={@name} seen={seen} on.close={dialog.close()}/>
    }
  </WorkButtons>
}

pub view DefectButtons(defect: ShownDefect) {
  <WorkButtons
    name="{defect.fault} on {defect.trailer.number}"
    card={defect.card}
    claimed={defect.claimed}
    actions={defect.actions}
    on.claim_it={await Server.repairs.claim_defect(value)}
    on.hand_back={await Server.repairs.hand_back(value)}
  >
    view sign_off(seen, dialog) {
      <RepairDialog defect={defect} seen={seen} on.close={dialog.close()}/>
    }
  </WorkButtons>
}

// Jobs and defects differ only in the calls that these make, and in the dialog for signing off.
view WorkButtons<Card: Copy + Owned + Equal>(
  name: Text,
  card: Card,
  claimed: Signature?,
  actions: [WorkAction],
  sign_off: view(Seen<Card>, opening),
  on.claim_it: Seen<Card>,
  on.hand_back: Seen<Card>,
) {
  live decision = calls.deciding_on(card)
  live dialog = opening()

  if claimed is some(mechanic) {
    <div class="mechanic">
      <Avatar name={mechanic.name}/>
      <span>
        <b>{mechanic.name}</b>
        <small>"Claimed "<RelativeTime at={mechanic.at} is_past={true}/></small>
      </span>
    </div>
  }
  if actions.has(:claim_it) {
    <button aria-label="Claim {name}" on.click={await on.claim_it(@decision.seen)}>"Claim"</button>
  }
  if actions.has(:hand_back) {
    <button
      class="ghost"
      aria-label="Hand back {name}"
      on.click={await on.hand_back(@decision.seen)}
    >
      "Hand back"
    </button>
  }
  if actions.has(:sign_off) {
    <button class="primary" aria-label="Sign off {name}" on.click={@dialog.open()}>
      "Sign off"
    </button>
  }
  if @dialog.is_open { sign_off(@decision.seen, @dialog) }
}

// `sign_off` can't be given a handler, so its dialog closes itself through this.
helper opening() {
  pub var is_open = false

  pub fn open() { @is_open = true }
  pub fn close() { @is_open = false }
}

view ServiceDialog(name: Text, seen: Seen<JobCard>, on.close) {
  var was_earlier = false
  var asked: Text? = none

  <AlertDialog aria-label="Sign off a job" on.close={on.close()}>
    <form
      on.submit={
        confirmed = @asked.take()
        await Server.workshop.sign_off(seen, form, confirmed_question: confirmed) catch e {
          if e.code != unconfirmed_trips { fail e }
          @asked = e.message
          return
        }
        toasts.show("{name} is signed off.", kind: :success)
        on.close()
      }
    >
      <h2>{name}</h2>
      <label>
        "Notes"
        <textarea
          name="note"
          placeholder="What you found, and any parts that you used"
          autofocus
        ></textarea>
      </label>
      <label><input type="checkbox" checked={edit @was_earlier}/>"I finished it earlier"</label>
      if @was_earlier {
        <Field
          label="Finished"
          hint="Trips since then count toward the next service."
          name="done_at"
          type="datetime-local"
          required
        />
      }
      <footer>
        <button type="button" on.click={on.close()}>"Cancel"</button>
        <button class="primary">"Sign it off"</button>
      </footer>
      if @asked is some(question) {
        <Question
          title="Did you finish it just now?"
          detail={question}
          accept="Yes, sign it off"
          decline="No, go back"
          on.decline={@asked = none}
        />
      }
    </form>
  </AlertDialog>
}

view RepairDialog(defect: ShownDefect, seen: Seen<DefectCard>, on.close) {
  <AlertDialog aria-label="Sign off a repair" on.close={on.close()}>
    <form
      on.submit={
        await Server.repairs.sign_off(seen, form)
        toasts.show("The repair on {defect.trailer.number} is signed off.", kind: :success)
        on.close()
      }
    >
      <h2>"Repair on {defect.trailer.number}"</h2>
      <DefectInFull defect={defect}/>
      <label>"What was done?" <textarea name="note" required autofocus></textarea></label>
      <footer>
        <button type="button" on.click={on.close()}>"Cancel"</button>
        <button class="primary">"Sign it off"</button>
      </footer>
    </form>
  </AlertDialog>
}
