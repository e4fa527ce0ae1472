// A sign-off, as it's listed in the workshop and in a trailer's history.
import widgets/dialog
import ../../share/sign_off { SignOffKind }
import ../../src/repairs
import ../../src/services { ShownSignOff }

pub view SignOffText(sign_off: ShownSignOff, byline: Str = "") {
  <div>
    <b class.struck-out={sign_off.struck_out is not none}>
      {sign_off.kind.heading(sign_off.title)}
    </b>
    if sign_off.struck_out is some(struck) {
      " " <span class="badge">"Struck out by {struck.name}"</span>
    }
    if not byline.is_empty() { <small>{byline}</small> }
    if not sign_off.note.is_blank() { <small>{sign_off.note}</small> }
  </div>
}

pub view StrikeOutButton(sign_off: ShownSignOff) {
  live name = "{sign_off.title} on {sign_off.trailer.number}"

  if sign_off.may_strike_out {
    <button
      class="small"
      aria-label="Strike out {@name}"
      on.click={
        if await dialog.confirm(
          "Strike out {@name}?",
          detail: "{effect_of_striking_out(sign_off.kind)} This can't be undone.",
          accept: "Strike it out",
          is_destructive: true,
        ) {
          match sign_off.kind {
            :service => await Server.services.strike_out(sign_off.id)
            :repair(defect_id) => await Server.repairs.strike_out(defect_id, sign_off.id)
          }
        }
      }
    >
      "Strike out"
    </button>
  }
}

table effect_of_striking_out(kind: SignOffKind) -> Str {
  :service   => "The job will count as if this service had never been done."
  :repair(_) => "The defect will be open again."
}
