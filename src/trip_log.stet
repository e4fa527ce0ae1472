// Reading the log of trips.
import calls
import fields
import text_search
import extra/data_table { Query, ServerPage }
import server/backend { User }
import ../share/searches
import ./access
import ./account
import ./account { Signature }
import ./journeys
import ./journeys { ShownJourney }
import ./state { State }

pub data ListedTrip {
  key id: Text,
  route: Text,
  arrival: Moment,
  km: Int,
  driver: Text,
  numbers: List<Text>,
  is_corrected: Bool,
  is_struck_out: Bool,
}

pub ListedTrip is fields.Fields

// Trips go by when they arrived, so one that's entered late takes its place among the others.
export query list(user: User, db: State, query: Query, only_mine: Bool) -> ServerPage<ListedTrip> {
  claim if succeeds { query.search.char_count() <= 200 }

  searches.check_length(query.search)
  var ids = if only_mine {
    db.trips.all_by(it => it.driver).under(user.id).keys()
  } else {
    db.trips.all_by(it => it.arrival).keys()
  }

  // Only the first sort counts, and reading thousands more would take seconds.
  if Query { sort: query.sort.cut(',').0 }.order("-arrival").is_descending { ids.reverse() }
  words = query.search_words()
  if not words.is_empty() { ids.retain(id => listed(db, id).mentions(words)) }
  page = query.page_of(ids)
  ServerPage { rows: page.rows.map(id => listed(db, id)), total: page.total, query: page.query }
}

pub fn listed(db: State, id: Str) -> ListedTrip {
  trip = db.trips.get(id) else panic("an index has only saved trips")
  ListedTrip {
    id,
    route: trip.journey.route(),
    arrival: trip.journey.arrival,
    km: trip.journey.km,
    driver: account.name_of(db, trip.journey.driver_id),
    numbers: trip.journey.trailer_ids.map(trailer_id => journeys.number_of(db, trailer_id)),
    is_corrected: not trip.corrections.is_empty(),
    is_struck_out: trip.struck_out is not none,
  }
}

pub fn ListedTrip.searched_text(self) -> Text { "{@route} {@driver} {@numbers.join(" ")}" }

fn ListedTrip.mentions(self, words: [Text]) -> Bool {
  text = @searched_text()
  words.all(word => text_search.contains(text, word))
}

pub data ShownCorrection { signature: Signature, was: ShownJourney }

pub data ShownTrip {
  shown: ShownJourney,
  logged: Signature,
  corrections: List<ShownCorrection>,
  struck_out: Signature?,
  may_change: Bool,
}

export query one(user: User, db: State, id: Text) -> ShownTrip {
  trip = db.trips.get(id) else fail calls.not_found("There's no such trip.")
  ShownTrip {
    shown: journeys.show(db, trip.journey),
    logged: account.signature(db, trip.logged),
    corrections: trip.corrections.map(correction => ShownCorrection {
      signature: account.signature(db, correction.stamp),
      was: journeys.show(db, correction.was),
    }),
    struck_out: trip.struck_out.map(stamp => account.signature(db, stamp)),
    may_change: trip.struck_out is none and access.reader(user).may_act_for(trip.journey.driver_id),
  }
}
