// The words beside a trailer's box, wherever trailers are ticked.
import ../../share/trailer_details { Condition }
import ../../src/journeys { TrailerChoice }

pub view TickLabel(trailer: TrailerChoice) {
  <span>
    <b>{trailer.number}</b><small>{trailer.kind.label}</small>
    if warning(trailer) is some(words) { <span class="badge danger">{words}</span> }
  </span>
}

// A box is named by its fleet number alone, so it needs this as its description.
pub fn warning(trailer: TrailerChoice) -> Text? {
  if trailer.is_off_the_road { Condition.off_the_road.label } else { none }
}
