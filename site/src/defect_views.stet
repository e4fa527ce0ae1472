// An open defect, as a card and as a line.
import ../../share/defect { Severity }
import ../../src/defects { ShownDefect, ShownRepeat }
import ./plates { PlateLink }
import ./wording { when }

// The children go at the foot of the card.
pub view DefectTile(defect: ShownDefect, shows_trailer: Bool = false, children: view()) {
  <li class="card defect">
    <div class="heading">
      if shows_trailer { <PlateLink trailer={defect.trailer}/> }
      <h3>{defect.fault}</h3>
      <SeverityBadge severity={defect.severity}/>
    </div>
    <Reports defect={defect}/>
    children()
  </li>
}

// Who reported the defect, and then each of its repeats.
view Reports(defect: ShownDefect) {
  <p class="reported">"Reported by {defect.reported.name}, {when(defect.reported.at)}"</p>
  <Repeats repeats={defect.repeats}/>
}

pub view Repeats(repeats: [ShownRepeat]) {
  for repeat in repeats {
    <p class="repeat">
      "Also reported by {repeat.reported.name}, {when(repeat.reported.at)}: "
      <span class="words">"“{repeat.fault}”"</span>
      if repeat.severity is :unsafe { " " <SeverityBadge severity={repeat.severity}/> }
    </p>
  }
}

// For a form that lowers, dismisses or signs off the defect, and so answers all of its reports.
pub view DefectInFull(defect: ShownDefect) {
  <div class="stack in-full">
    <DefectLine fault={defect.fault} severity={defect.severity}/>
    <Reports defect={defect}/>
  </div>
}

pub view DefectLine(fault: Str, severity: Severity) {
  <p class="defect-line"><SeverityBadge severity={severity}/>" "<span>{fault}</span></p>
}

view SeverityBadge(severity: Severity) {
  <span class="badge {tone(severity)}">{severity.label}</span>
}

table tone(severity: Severity) -> Literal {
  :safe   => "warning"
  :unsafe => "danger"
}
