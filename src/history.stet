// A trailer's trips, sign-offs and defects in one list, in the order in which they happened.
import fields
import text_search
import extra/data_table { Query, ServerPage }
import server/backend { User }
import ../share/defect { Happening }
import ../share/searches
import ./access
import ./access { Actor }
import ./account
import ./services
import ./services { ShownSignOff }
import ./state { Defect, Stamp, State }
import ./trip_log
import ./trip_log { ListedTrip }

// `detail` is the manager's reason, or the defect that a repeat was the same as. Otherwise it's
// empty.
pub data DefectEvent { what: Happening, fault: Text, detail: Text, name: Text }

pub type Event = trip(ListedTrip) | sign_off(ShownSignOff) | defect(DefectEvent)

// `total_km` is how far the trailer had gone once this had happened.
pub data Entry { key id: Text, at: Moment, event: Event, total_km: Int = 0 }

pub Entry is fields.Fields

export query of_trailer(
  user: User,
  db: State,
  trailer_id: Text,
  query: Query,
) -> ServerPage<Entry> {
  claim if succeeds { query.search.char_count() <= 200 }

  searches.check_length(query.search)
  var total_km: Int = access.trailer(db, trailer_id).details.starting_km

  // The sort is stable, so a trip that arrived at the very time of a service stays before it.
  var entries = trip_entries(db, trailer_id) + service_entries(db, user, trailer_id)
  for (id, defect) in db.defects.all_with_key(it => it.trailer, trailer_id).to_list() {
    entries.append(defect_entries(db, access.reader(user), id, defect))
  }

  entries.sort_by(entry => entry.at)
  for edit entry in entries {
    if entry.event is :trip(trip) { total_km += trip.km }
    entry.total_km = total_km
  }

  words = query.search_words()
  if not words.is_empty() { entries.retain(entry => entry.event.mentions(words)) }
  entries.reverse()
  query.page_of(entries)
}

fn Event.mentions(self, words: [Text]) -> Bool {
  text = match self {
    :trip(trip) => trip.searched_text()
    :sign_off(it) => "{it.kind.heading(it.title)} {it.note} {it.mechanic}"
    :defect(it) => "{it.what.label}: {it.fault} {it.detail} {it.name}"
  }

  words.all(word => text_search.contains(text, word))
}

fn trip_entries(db: State, trailer_id: Str) -> List<Entry> {
  db.trips.all_by(it => it.trailer).under(trailer_id).keys().map(id => {
    trip = trip_log.listed(db, id)
    Entry { id, at: trip.arrival, event: :trip(trip) }
  })
}

fn service_entries(db: State, user: User, trailer_id: Str) -> List<Entry> {
  db.services.all_with_key(it => it.trailer, trailer_id).map(row => {
    service = services.show_service(db, access.reader(user), row.key(), row.value())
    Entry { id: row.key(), at: service.done_at, event: :sign_off(service) }
  })
}

fn defect_entries(db: State, actor: Actor, id: Str, defect: Defect) -> List<Entry> {
  report = defect.report
  reported: Happening = if report.severity is :safe { :reported_safe } else { :reported_unsafe }
  var entries: List<Entry> = [
    Entry { id, at: report.stamp.at, event: noted(db, defect, report.stamp, reported) },
  ]
  for index, step in defect.steps {
    event = match step.act {
      :raised => noted(db, defect, step.stamp, :raised)
      :lowered(reason) => noted(db, defect, step.stamp, :lowered, detail: reason)
      :dismissed(reason) => noted(db, defect, step.stamp, :dismissed, detail: reason)
      :marked_as_repeat(picked_id) => {
        picked = db.defects.get(picked_id) else panic("a defect is never erased")
        noted(db, defect, step.stamp, :marked_as_repeat, detail: "Same as “{picked.report.fault}”")
      }

      // A striking out is shown on its repair.
      :repaired(_) | :struck_out =>
        Event.sign_off(services.show_repair(db, actor, id, defect, index) else continue)
    }

    entries.push(Entry { id: step.id, at: step.stamp.at, event })
  }

  entries
}

fn noted(db: State, defect: Defect, stamp: Stamp, what: Happening, detail: Str = "") -> Event {
  :defect(DefectEvent {
    what,
    fault: defect.report.fault,
    detail,
    name: account.name_of(db, stamp.by_id),
  })
}
