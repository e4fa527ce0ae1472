// Reporting a defect, raising one, and giving a reason for judging one.
import icons { Icon }
import widgets/dialog { AlertDialog }
import widgets/toasts
import ../../share/defect { Reason, Severity }
import ../../src/defects { ShownDefect }
import ../../src/journeys { TrailerTag }
import ./defect_views { DefectInFull, DefectLine }

pub view ReportButton(trailer: TrailerTag, label: Str) {
  var is_reporting = false

  <button on.click={@is_reporting = true}><Icon name={icons.triangle_alert}/>{label}</button>
  if @is_reporting {
    <ReportDialog trailer={trailer} on.close={@is_reporting = false}/>
  }
}

view ReportDialog(trailer: TrailerTag, on.close) {
  live known = Server.defects.of_trailer(trailer.id)

  <AlertDialog aria-label="New defect" on.close={on.close()}>
    // allow(unchecked-edit): the fields start blank, and the saved defects are only shown.
    <form
      on.submit={
        _ = await Server.defects.report(trailer.id, form)
        toasts.show("The defect on {trailer.number} is reported.", kind: :success)
        on.close()
      }
    >
      <h2>"Report a defect on {trailer.number}"</h2>
      if @known is some(open) and not open.is_empty() {
        <div class="known">
          <b>"Already reported"</b>
          for defect in open {
            <DefectLine fault={defect.fault} severity={defect.severity}/>
          }
        </div>
      }
      <label>"What's wrong?" <textarea name="fault" required autofocus></textarea></label>
      <fieldset name="severity">
        <legend>"Can it still run?"</legend>
        <div class="ticks">
          for severity in Severity.all {
            <label class="tick">
              <input type="radio" name="severity" value={severity.name} required/>{severity.label}
            </label>
          }
        </div>
      </fieldset>
      <footer>
        <button type="button" on.click={on.close()}>"Cancel"</button>
        <button class="primary">"Report it"</button>
      </footer>
    </form>
  </AlertDialog>
}

pub view RaiseDialog(defect: ShownDefect, on.close) {
  question = "Is “{defect.fault}” unsafe?"

  <AlertDialog aria-label={question} on.close={on.close()}>
    <form
      on.submit={
        await Server.defects.raise(defect.id)
        on.close()
      }
    >
      <h2>{question}</h2>
      <p>
        "{defect.trailer.number} will be off the road until it's repaired, or a manager says otherwise."
      </p>
      <footer>
        <button type="button" autofocus on.click={on.close()}>"Cancel"</button>
        <button class="danger">"Yes, it's unsafe"</button>
      </footer>
    </form>
  </AlertDialog>
}

// This shows the defect as it stands, since it may be raised or gain a repeat during the typing.
pub view ReasonDialog(
  defect: ShownDefect,
  question: Str,
  accept: Str,
  on.accept: Reason,
  on.close,
) {
  fn send(reason: Reason) {
    await on.accept(reason)
    await on.close()
  }

  <AlertDialog aria-label={question} on.close={on.close()}>
    // allow(unchecked-edit): the field starts blank, and the caller sends the reason with a Seen.
    <form on.submit={await send(form)}>
      <h2>{question}</h2>
      <DefectInFull defect={defect}/>
      <label>"Reason" <textarea name="reason" required autofocus></textarea></label>
      <footer>
        <button type="button" on.click={on.close()}>"Cancel"</button>
        <button class="primary">{accept}</button>
      </footer>
    </form>
  </AlertDialog>
}
