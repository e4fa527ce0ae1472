// The fleet's trailers.
import calls
import fields
import unicode
import server/backend { Tx, User }
import ../share/trailer_details { Kind, TrailerDetails }
import ./access
import ./distance
import ./logbook
import ./state { State, Trailer }

pub data ListedTrailer { key id: Text, number: Text, kind: Kind, description: Text, total_km: Int }

pub ListedTrailer is fields.Fields

export query list(_user: User, db: State) -> List<ListedTrailer> {
  db.trailers.all_by(it => it.number).map(row => {
    TrailerDetails { number, kind, description, starting_km } = row.value().details
    id = row.key()
    total_km = starting_km + distance.total_km(logbook.journeys_of(db, id), id)
    ListedTrailer { id, number, kind, description, total_km }
  })
}

export mutation add(_user: User, edit db: State, edit tx: Tx, details: TrailerDetails) -> Text {
  access.writer(tx).permit(:manage)
  id = tx.new_id()
  check_number_is_free(db, id, details.number)
  db.trailers.insert(id, Trailer { details })
  id
}

fn check_number_is_free(db: State, id: Str, number: Str) {
  (holder_id, holder) = db.trailers.find(it => it.number, unicode.name_key(number)) else return
  if holder_id != id {
    fail calls.invalid("There's already a trailer {holder.details.number}.", field: "number")
  }
}
