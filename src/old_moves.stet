// Before moves were counted, only the notice board recorded them. A sheet from another week is
// known by its day, so that only matters for a match that left its week and came back. The first
// start counts one move for each that may have, since nothing says when its sheets were handed in.
import server/rules
import ./old_squads
import ./state { Fixture, Notice, State, database }

pub fn count_once() {
  if database.state().has_counted_old_moves { return }
  database.change(rules.no_caller(), (db, _tx) => {
    if db.has_counted_old_moves { return }
    for id in matches_moved_back(db) { db.moves.put(id, db.moves_of(id) + 1) }
    db.has_counted_old_moves = true
  })
}

fn matches_moved_back(db: State) -> List<Text> {
  board = db.notices.all().values()
  moves = board.filter(it => it.text.contains(" was moved "))
  renamings = board.filter(it => it.text.contains(" is now called "))
  db.fixtures.all().to_list().filter_map(((id, fixture)) => {
    if db.is_signed_by_both(id, fixture) { return none }

    // If it had a sheet for this week when it left, both moves came after the week began.
    start = old_squads.earliest_save_in_week(id, fixture)
    firsts = names_of(db, fixture.first, renamings)
    seconds = names_of(db, fixture.second, renamings)
    own = moves.filter(it => {
      it.at >= start
        and firsts.any(a => seconds.any(b => it.text.starts_with("{a} v {b} was moved ")))
    })

    if own.size >= 2 and own[1..].any(it => old_squads.is_move_to(it, fixture.week)) {
      id
    } else {
      none
    }
  })
}

// Returns each name that a notice may have called this club by.
fn names_of(db: State, club_id: Str, renamings: [Notice]) -> List<Text> {
  club = db.clubs.get(club_id) else panic("no club is removed")
  var names: List<Text> = [club.name]
  for notice in reverse renamings {
    earlier =
      names.filter_map(it => notice.text.strip_suffix(" is now called {it}.").map(was => Text(was)))
    for name in earlier {
      if not names.has(name) { names.push(name) }
    }
  }

  names
}
