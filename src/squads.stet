// The archers whom a captain can put on a sheet. They don't need accounts.
import calls { Edit }
import server/backend { Tx, User }
import ./access
import ./access { Viewer }
import ./naming
import ./state { max_squad, Name, State }

// An archer retires and isn't removed, so that their record goes on if they come back.
pub data Archer { key id: Text, name: Name, is_retired: Bool }

pub fn archers_of(db: State, viewer: Viewer, club_id: Str) -> List<Archer> {
  access.own_squad(db, viewer, club_id)
    .map(((id, saved)) => Archer { id, name: saved.name, is_retired: saved.is_retired })
    .sorted_by(archer => naming.sort_key(archer.name))
}

export query list(user: User, db: State, club_id: Text) -> List<Archer> {
  archers_of(db, access.viewer(db, user), club_id)
}

export mutation add(user: User, edit db: State, edit tx: Tx, club_id: Text, name: Name) {
  claim if succeeds { db.differs_only_in_squads(old db) }

  viewer = access.viewer(db, user)
  viewer.permit(:keep_squad, club_id)
  _ = enroll(edit db, edit tx, viewer, club_id, [name], none)
}

// Returns the new archers' ids, one for each name. `match_id` is that of the sheet that they're
// added on, if any.
pub fn enroll(
  edit db: State,
  edit tx: Tx,
  viewer: Viewer,
  club_id: Str,
  names: [Name],
  match_id: Text?,
) -> List<Text> {
  squad = access.own_squad(db, viewer, club_id)
  var taken = by_name(squad), ids = List<Text>()
  for typed in names {
    name = naming.tidy(typed)
    if squad.size + ids.size >= max_squad {
      fail calls.invalid("A squad can have up to {max_squad} archers, counting retired ones.")
    }

    check_name_is_free(taken, name)
    (id, archer) = (tx.new_id(), state.Archer { name })
    db.add_archer(club_id, id, archer, match_id)
    taken[naming.key(name)] = archer
    ids.push(id)
  }

  ids
}

export mutation rename(
  user: User,
  edit db: State,
  club_id: Text,
  id: Text,
  change: Edit<Name>,
) -> Name {
  claim if succeeds { db.differs_only_in_squads(old db) }

  viewer = access.viewer(db, user)
  saved = archer_to_change(db, viewer, club_id, id)
  name = naming.tidy(change.over(saved.name))
  if naming.key(name) != naming.key(saved.name) {
    check_name_is_free(by_name(access.own_squad(db, viewer, club_id)), name)
  }

  db.put_archer(club_id, id, state.Archer { ..saved, name })
  name
}

export mutation set_retired(user: User, edit db: State, club_id: Text, id: Text, is_retired: Bool) {
  claim if succeeds { db.differs_only_in_squads(old db) }

  saved = archer_to_change(db, access.viewer(db, user), club_id, id)
  db.put_archer(club_id, id, state.Archer { ..saved, is_retired })
}

fn archer_to_change(db: State, viewer: Viewer, club_id: Str, id: Str) -> state.Archer {
  viewer.permit(:keep_squad, club_id)
  for (archer_id, archer) in access.own_squad(db, viewer, club_id) {
    if archer_id == id { return archer }
  }

  fail calls.not_found("That archer isn't in your squad.")
}

fn by_name(squad: [(Text, state.Archer)]) -> Map<Text, state.Archer> {
  Map.of(squad, ((_, it)) => (naming.key(it.name), copy it))
}

// A witness has only the name to tell archers apart by.
fn check_name_is_free(taken: Map<Text, state.Archer>, name: Str) {
  archer = taken.get(naming.key(name)) else return
  if archer.is_retired {
    fail calls.invalid("{archer.name} has retired. You can bring them back on the club's page.")
  }

  fail calls.invalid("{archer.name} is already in the squad. For a namesake, add an initial.")
}
