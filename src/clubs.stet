// The league's clubs. Anyone can see them, and the secretary adds them.
import calls
import unicode
import server/backend { Staff, Tx }
import ./notices
import ./state { Color, Name, State }

pub data ClubDetails { name: Name, island: Name, color: Color }

// What's shown wherever a club is named.
pub data Badge { key id: Text, name: Text, island: Text, color: Color }

pub fn badge(db: State, id: Str) -> Badge {
  club = db.clubs.get(id) else fail calls.not_found("There's no such club.")
  Badge { id, name: club.name, island: club.island, color: club.color }
}

export query list(db: State) -> List<Badge> by anyone {
  db.clubs.all().keys().map(id => badge(db, id)).sorted_by(club => unicode.name_key(club.name))
}

export mutation add(_: Staff, edit db: State, edit tx: Tx, details: ClubDetails) -> Text {
  id = tx.new_id()
  save(edit db, id, details)
  notices.post(edit db, tx, "{details.name} joined the league.")
  id
}

fn save(edit db: State, id: Str, details: ClubDetails) {
  ClubDetails { name, island, color } = details
  for row in db.clubs.all() {
    if row.key() != id and unicode.name_key(row.value().name) == unicode.name_key(name) {
      fail calls.invalid("There's already a club with that name.", field: "name")
    }
  }

  db.clubs.put(id, state.Club { name, island, color })
}
