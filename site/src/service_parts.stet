// A sign-off, as it's listed in the workshop and in a trailer's history.
import widgets/dialog
import ../../src/repairs
import ../../src/services { ShownService }

pub view ServiceText(service: ShownService, byline: Str = "") {
  <div>
    <b class.struck-out={service.struck_out is not none}>
      if service.defect_id is not none { "Repaired: " }
      {service.title}
    </b>
    if service.struck_out is some(struck) {
      " " <span class="badge">"Struck out by {struck.name}"</span>
    }
    if not byline.is_empty() { <small>{byline}</small> }
    if not service.note.is_blank() { <small>{service.note}</small> }
  </div>
}

pub view StrikeOutService(service: ShownService) {
  live name = "{service.title} on {service.trailer.number}"

  if service.may_strike_out {
    <button
      class="small"
      aria-label="Strike out {@name}"
      on.click={
        effect = if service.defect_id is none {
          "The job will count as if this service had never been done."
        } else {
          "The defect will be open again."
        }
        if await dialog.confirm(
          "Strike out {@name}?",
          detail: "{effect} This can't be undone.",
          accept: "Strike it out",
          is_destructive: true,
        ) {
          match service.defect_id {
            some(defect_id) => await Server.repairs.strike_out(defect_id, service.id)
            none => await Server.services.strike_out(service.id)
          }
        }
      }
    >
      "Strike out"
    </button>
  }
}
