// Adding a trailer, and editing one.
import editing { Draft }
import router
import widgets/dialog { AlertDialog }
import ../../share/trailer_details { Kind, TrailerDetails }
import ../../src/trailers
import ./layout { Field }

pub view NewTrailerDialog(on.close) {
  var draft = Draft<TrailerDetails>.blank()

  <AlertDialog aria-label="New trailer" on.close={on.close()}>
    <form
      edits={edit @draft}
      key={1}
      on.submit={
        id = await Server.trailers.add(form)
        router.push("/trailers/{id}")
      }
    >
      <h2>"New trailer"</h2>
      <TrailerFields draft={edit @draft}/>
      <footer>
        <button type="button" on.click={on.close()}>"Cancel"</button>
        <button class="primary">"Add trailer"</button>
      </footer>
    </form>
  </AlertDialog>
}

pub view EditTrailerDialog(id: Text, saved: TrailerDetails, on.close) {
  var draft = Draft.of(saved)

  <AlertDialog aria-label="Edit trailer" on.close={on.close()}>
    <form
      edits={edit @draft}
      key={id}
      on.submit={
        await Server.trailers.update(id, form)
        on.close()
      }
    >
      <h2>"Edit {saved.number}"</h2>
      <TrailerFields draft={edit @draft}/>
      <footer>
        <button type="button" on.click={on.close()}>"Cancel"</button>
        <button class="primary">"Save"</button>
      </footer>
    </form>
  </AlertDialog>
}

view TrailerFields(edit draft: Draft<TrailerDetails>) {
  <div class="pair">
    <Field label="Fleet number" value={edit @draft.number} required autofocus/>
    <label>
      "Kind of trailer"
      <select value={edit @draft.kind}>
        for kind in Kind.all { <option value={kind.name}>{kind.label}</option> }
      </select>
    </label>
  </div>
  <Field
    label="Description"
    hint="Its make or registration, if that helps."
    value={edit @draft.description}
  />
  <Field
    label="Starting distance in km"
    hint="How far it had gone before the first trip that's logged here."
    value={edit @draft.starting_km}
    inputmode="numeric"
    required
  />
}
