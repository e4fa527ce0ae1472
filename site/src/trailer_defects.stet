// The open defects on a trailer's screen.
import ../../src/defects { ShownDefect }
import ../../src/journeys { TrailerTag }
import ./defect_forms { ReportButton }
import ./defect_views { DefectTile }

pub view TrailerDefects(trailer: TrailerTag, shown: [ShownDefect], is_retired: Bool) {
  <section>
    <header>
      <h2>"Defects"</h2>
      if not is_retired { <ReportButton trailer={trailer} label="Report a defect"/> }
    </header>
    if shown.is_empty() { <p class="muted">"This trailer has no open defects."</p> }
    <ul class="tiles">
      for defect in shown { <DefectTile defect={defect}/> }
    </ul>
  </section>
}
