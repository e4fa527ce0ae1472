// Sends a trip's form to the server, and asks first if its arrival is over 14 days old.
import calls { CallError, Edit, Seen }
import editing { Draft }
import ../../share/journey { Journey, unconfirmed_arrival }
import ../../src/plans
import ../../src/trips
import ./question { Question }
import ./wording { when }

// The server counts the days, since this device's date may be wrong, and the page gives the date,
// since the server doesn't know this device's time zone.
pub data OldArrival { arrival: Moment, how_old: Text }

type Save =
  | log(Journey)
  | log_plan(id: Text, seen: Seen<Journey>, run: Journey)
  | correct(id: Text, change: Edit<Journey>)

// A form makes one of the three calls for each submit, and draws an ArrivalQuestion. A call returns
// false if the server wants the arrival confirmed, and saying yes then submits the form afresh.
pub helper trip_saver(draft: Draft<Journey>) {
  pub var asked: OldArrival? = none

  // Gives the arrival that was being asked about. A call takes this ahead of `form`, so that the
  // question closes even if reading the form stops the press.
  pub fn close_question() -> Moment? { @asked.take()?.arrival }

  pub fn log(confirmed: Moment?, run: Journey) -> Bool { await send(:log(run), confirmed) }

  pub fn log_plan(confirmed: Moment?, id: Text, seen: Seen<Journey>, run: Journey) -> Bool {
    await send(:log_plan(id, seen, run), confirmed)
  }

  pub fn correct(confirmed: Moment?, id: Text, change: Edit<Journey>) -> Bool {
    await send(:correct(id, change), confirmed)
  }

  fn send(save: Save, confirmed: Moment?) -> Bool {
    await call_server(save, confirmed) catch e {
      @asked = old_arrival(e, draft)
      return false
    }

    true
  }
}

fn call_server(save: Save, confirmed: Moment?) {
  match save {
    :log(run) => _ = await Server.trips.log(run, confirmed_arrival: confirmed)
    :log_plan(id, seen, run) =>
      _ = await Server.plans.log_as_driven(id, seen, run, confirmed_arrival: confirmed)
    :correct(id, change) => await Server.trips.correct(id, change, confirmed_arrival: confirmed)
  }
}

// Any other refusal is passed on.
fn old_arrival(refusal: CallError, draft: Draft<Journey>) -> OldArrival {
  if refusal.code != unconfirmed_arrival { fail refusal }
  OldArrival { arrival: draft.arrival.value() else fail refusal, how_old: refusal.message }
}

pub view ArrivalQuestion(saver: trip_saver) {
  if saver.asked is some(it) {
    <Question
      title="Did it arrive on {when(it.arrival)}?"
      detail="{it.how_old} A trip doesn't count toward a job that has been done since."
      accept="Yes, save it"
      decline="No, change it"
      on.decline={_ = saver.close_question()}
    />
  }
}
