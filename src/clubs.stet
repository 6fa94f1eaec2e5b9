// The league's clubs. Anyone can see them, and the secretary adds them.
import calls { Edit }
import server/backend { Staff, Tx, User }
import ./access
import ./account
import ./naming
import ./notices
import ./state { Color, Name, Post, State }

pub data ClubDetails { name: Name, island: Name, color: Color = :blue }

// What's shown wherever a club is named. The page sorts by the name, so even an old one is tidy.
pub data Badge { key id: Text, name: Name, island: Name, color: Color }

pub fn badge(db: State, id: Str) -> Badge {
  claim succeeds == (db.clubs.row(id) is not none)
  claim if succeeds { result.id == id }

  club = db.clubs.get(id) else fail calls.not_found("There's no such club.")
  Badge { id, name: naming.tidy(club.name), island: club.island, color: club.color }
}

export query list(db: State) -> List<Badge> by anyone { by_name(db) }

pub fn by_name(db: State) -> List<Badge> {
  claim if succeeds {
    every id: Text {
      (any club in result { club.id == id }) == (db.clubs.row(id) is not none)
    }
  }

  db.clubs.all().keys().map(id => badge(db, id)).sorted_by(club => naming.sort_key(club.name))
}

pub data ClubPage {
  club: Badge,
  captains: List<Text>,
  witnesses: List<Text>,
  my_post: Post?,
  may_join: Bool,
  may_see_people: Bool,
  may_see_squad: Bool,
  may_keep_squad: Bool,
  may_oversee: Bool,
  may_appoint: Bool,
}

export query one(user: User?, db: State, id: Text) -> ClubPage by anyone {
  viewer = access.viewer(db, user)
  ClubPage {
    club: badge(db, id),
    captains: holders_of(db, id, :captain).map(person => account.name_of(db, person)),
    witnesses: holders_of(db, id, :witness).map(person => account.name_of(db, person)),
    my_post: viewer.post_in(id),
    may_join: user is not none and viewer.place is none,
    may_see_people: viewer.may(:see_people, id),
    may_see_squad: viewer.may(:see_squad, id),
    may_keep_squad: viewer.may(:keep_squad, id),
    may_oversee: viewer.is_secretary,
    may_appoint: viewer.may(:appoint, id) and access.may_bring_in(db, viewer, id),
  }
}

// Returns their user ids.
pub fn holders_of(db: State, club_id: Str, post: Post) -> List<Text> {
  places = db.places.all_with_key(it => it.club, club_id).to_list()
  places.filter(((_, place)) => place.post == post).map(((id, _)) => copy id)
}

export mutation add(_: Staff, edit db: State, edit tx: Tx, details: ClubDetails) -> Text {
  id = tx.new_id()
  saved = save(edit db, id, details)
  notices.post(edit db, tx, "{saved.name} joined the league.")
  id
}

export mutation update(
  _: Staff,
  edit db: State,
  edit tx: Tx,
  id: Text,
  change: Edit<ClubDetails>,
) -> ClubDetails {
  Badge { name, island, color, .. } = badge(db, id)
  details = save(edit db, id, change.over(ClubDetails { name, island, color }))
  if details.name != name {
    notices.post(edit db, tx, "{name} is now called {details.name}.")
  }

  details
}

// Returns the details as it saved them.
fn save(edit db: State, id: Str, typed: ClubDetails) -> ClubDetails {
  (name, island, color) = (naming.tidy(typed.name), typed.island, typed.color)
  for row in db.clubs.all() {
    if row.key() != id and naming.key(row.value().name) == naming.key(name) {
      fail calls.invalid("There's already a club with that name.", field: "name")
    }
  }

  db.clubs.put(id, state.Club { name, island, color })
  ClubDetails { name, island, color }
}
