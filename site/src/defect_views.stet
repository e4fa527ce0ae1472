// An open defect, as a card and as a line.
import ../../share/defect { Severity }
import ../../src/defects { ShownDefect }
import ./plates { PlateLink }
import ./wording { when }

// The children go at the foot of the card.
pub view DefectTile(defect: ShownDefect, shows_trailer: Bool = false, children: view()) {
  <li class="card defect">
    <div class="heading">
      if shows_trailer { <PlateLink trailer={defect.trailer}/> }
      <h3>{defect.fault}</h3>
      <SeverityBadge severity={defect.severity}/>
    </div>
    <p class="reported">"Reported by {defect.reported.name}, {when(defect.reported.at)}"</p>
    children()
  </li>
}

pub view DefectLine(fault: Str, severity: Severity) {
  <p class="defect-line"><SeverityBadge severity={severity}/>" "<span>{fault}</span></p>
}

view SeverityBadge(severity: Severity) {
  <span class="badge {tone(severity)}">{severity.label}</span>
}

table tone(severity: Severity) -> Literal {
  :safe   => "warning"
  :unsafe => "danger"
}
