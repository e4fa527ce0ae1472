// Marking a defect as a repeat, by picking the one to keep.
import calls { Seen }
import widgets/dialog { AlertDialog }
import widgets/toasts
import ../../src/defects { DefectCard, ShownDefect }
import ../../src/repeats
import ./defect_views { DefectLine, DefectTile }

// `open` is all of the trailer's open defects, including this one.
pub view SameAsButton(defect: ShownDefect, open: [ShownDefect]) {
  live decision = calls.deciding_on(defect.card)
  var is_picking = false

  if defect.may_mark_as_repeat and open.size > 1 {
    <button class="ghost" aria-label="Same as…: {defect.fault}" on.click={@is_picking = true}>
      "Same as…"
    </button>
  }
  if @is_picking {
    <AlertDialog aria-label="Mark a repeat" on.close={@is_picking = false}>
      <div class="stack">
        // The focus starts here, so that a stray Enter picks nothing.
        <h2 tabindex="-1" autofocus>"Which defect is this the same as?"</h2>
        <DefectLine fault={defect.fault} severity={defect.severity}/>
        <p class="muted">
          "It will be closed, and shown under the one that you keep. This can't be undone."
        </p>
        if open.size == 1 { <p>"This trailer no longer has another open defect."</p> }
        <ul class="tiles single">
          for other in open if other.id != defect.id {
            <Candidate repeat={defect} seen={@decision.seen} kept={other}/>
          }
        </ul>
        <div class="tile-buttons"><button on.click={@is_picking = false}>"Cancel"</button></div>
      </div>
    </AlertDialog>
  }
}

// A marking takes the repeat's card off the screen, and this dialog with it.
view Candidate(repeat: ShownDefect, seen: Seen<DefectCard>, kept: ShownDefect) {
  live decision = calls.deciding_on(kept.card)

  <DefectTile defect={kept}>
    if kept.claimed is some(mechanic) { <small>"Claimed by {mechanic.name}"</small> }
    if repeat.severity is :unsafe and kept.severity is :safe {
      <p class="alert warning">"Keeping this one raises it to unsafe."</p>
    }
    <form
      on.submit={
        await Server.repeats.mark(seen, @decision.seen)
        toasts.show("“{repeat.fault}” is marked as a repeat.", kind: :success)
      }
    >
      <div class="tile-buttons">
        <button aria-label="Keep this one: {kept.fault}">"Keep this one"</button>
      </div>
    </form>
  </DefectTile>
}
