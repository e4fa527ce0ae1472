// The open defects on a trailer's screen, where they're judged.
import calls
import ../../src/defects { ShownDefect }
import ../../src/journeys { TrailerTag }
import ./defect_forms { RaiseDialog, ReasonDialog, ReportButton }
import ./defect_views { DefectTile }
import ./repeat_forms { SameAsButton }
import ./work_buttons { DefectButtons }

pub view TrailerDefects(trailer: TrailerTag, shown: [ShownDefect], is_retired: Bool) {
  // A question that its card asked would go with the card, if that were marked as a repeat.
  var to_raise: ShownDefect? = none

  <section>
    <header>
      <h2>"Defects"</h2>
      if not is_retired { <ReportButton trailer={trailer} label="Report a defect"/> }
    </header>
    if shown.is_empty() { <p class="muted">"This trailer has no open defects."</p> }
    <ul class="tiles">
      for defect in shown {
        <DefectTile defect={defect}>
          <div class="tile-buttons">
            <DefectButtons defect={defect}/>
            <JudgeButtons defect={defect} on.raise={@to_raise = defect}/>
            <SameAsButton defect={defect} open={shown}/>
          </div>
        </DefectTile>
      }
    </ul>
  </section>
  if @to_raise is some(defect) {
    <RaiseDialog defect={defect} on.close={@to_raise = none}/>
  }
}

view JudgeButtons(defect: ShownDefect, on.raise) {
  live decision = calls.deciding_on(defect.card)
  var is_lowering = false
  var is_dismissing = false

  if defect.judgments.has(:raise) {
    <button aria-label="Raise to unsafe: {defect.fault}" on.click={on.raise()}>
      "Raise to unsafe"
    </button>
  }
  if defect.judgments.has(:lower) {
    <button class="ghost" aria-label="Lower to safe: {defect.fault}" on.click={@is_lowering = true}>
      "Lower to safe"
    </button>
  }
  if defect.judgments.has(:dismiss) {
    <button class="ghost" aria-label="Dismiss: {defect.fault}" on.click={@is_dismissing = true}>
      "Dismiss"
    </button>
  }
  if @is_lowering {
    <ReasonDialog
      defect={defect}
      question="Why is it safe to run?"
      accept="Lower it"
      on.accept={await Server.defects.lower(@decision.seen, value)}
      on.close={@is_lowering = false}
    />
  }
  if @is_dismissing {
    <ReasonDialog
      defect={defect}
      question="Why dismiss it? This can't be undone."
      accept="Dismiss it"
      on.accept={await Server.defects.dismiss(@decision.seen, value)}
      on.close={@is_dismissing = false}
    />
  }
}
