// Setting a repeating job, and changing one.
import editing { Draft }
import widgets/dialog { AlertDialog }
import ../../share/schedule { Schedule, signed_off, signed_off_refusal }
import ../../src/jobs { ShownJob }
import ../../src/journeys
import ./layout { Field }
import ./tick_label { TickLabel, warning }

pub view NewJobDialog(trailer_id: Text, on.close) {
  var draft = Draft<Schedule>.blank()

  <AlertDialog aria-label="New job" on.close={on.close()}>
    <form
      edits={edit @draft}
      key={trailer_id}
      on.submit={
        await Server.jobs.add(form)
        on.close()
      }
    >
      <h2>"New repeating job"</h2>
      <input type="hidden" name="trailer_ids" value={trailer_id}/>
      <ScheduleFields draft={edit @draft} shows_start={true}/>
      <OtherTrailers trailer_id={trailer_id}/>
      <footer>
        <button type="button" on.click={on.close()}>"Cancel"</button>
        <button class="primary">"Set job"</button>
      </footer>
    </form>
  </AlertDialog>
}

view OtherTrailers(trailer_id: Str) {
  live fleet = Server.journeys.trailer_choices()

  others =
    (@fleet else return).filter(trailer => trailer.id != trailer_id and not trailer.is_retired)

  if not others.is_empty() {
    <details>
      <summary>"Set the same job for other trailers"</summary>
      <p class="muted">"Each starts from the same time and extra km, which you can then edit."</p>
      <div class="ticks">
        for trailer in others {
          <label class="tick">
            <input
              type="checkbox"
              name="trailer_ids"
              aria-label={trailer.number}
              aria-description={warning(trailer)}
              value={trailer.id}
            />
            <TickLabel trailer={trailer}/>
          </label>
        }
      </div>
    </details>
  }
}

pub view EditJobDialog(job: ShownJob, on.close) {
  var draft = Draft.of(job.schedule)

  // Once a job has been signed off, its count goes from there.
  live shows_start = job.card.last_service_id is none
  live keeps_start = @draft.last_done.value() == job.schedule.last_done
    and @draft.unlogged_km.value() == job.schedule.unlogged_km

  // The draft keeps what was typed in fields that have gone, which would stop every later Save.
  fn refuse_start() {
    @draft.last_done.set(job.schedule.last_done)
    @draft.unlogged_km.set(job.schedule.unlogged_km)
    fail signed_off_refusal()
  }

  <AlertDialog aria-label="Change a job" on.close={on.close()}>
    <form
      edits={edit @draft}
      key={job.id}
      on.submit={
        // The server refuses this too, but text that doesn't fit its field would never reach it.
        if not (@shows_start or @keeps_start) { refuse_start() }
        await Server.jobs.update(job.id, form) catch e {
          if e.code == signed_off { refuse_start() }
          fail e
        }
        on.close()
      }
    >
      <h2>"Change a job on {job.trailer.number}"</h2>
      <ScheduleFields draft={edit @draft} shows_start={@shows_start}/>
      <footer>
        <button type="button" on.click={on.close()}>"Cancel"</button>
        <button class="primary">"Save"</button>
      </footer>
    </form>
  </AlertDialog>
}

view ScheduleFields(edit draft: Draft<Schedule>, shows_start: Bool) {
  <Field label="Job" placeholder="Grease and inspect" value={edit @draft.title} required autofocus/>
  <Field label="Repeat every (km)" value={edit @draft.every_km} inputmode="numeric" required/>
  if shows_start {
    <Field
      label="Last done"
      hint="Every trip since then counts, even one that's logged later."
      type="datetime-local"
      value={edit @draft.last_done}
      required
    />
    <Field
      label="Extra km since then"
      hint="Any distance on trips that will never be logged here."
      value={edit @draft.unlogged_km}
      inputmode="numeric"
      required
    />
  }
}
