// Before moves were counted, only the notice board recorded them. A sheet from another week is
// known by its day, so that only matters for a match that left its week and came back. The first
// start counts one move for each that may have, since nothing says when its sheets were handed in.
import server/rules
import ./old_data
import ./state { State, database }

pub fn count_once() {
  if database.state().has_counted_old_moves { return }
  database.change(rules.no_caller(), (db, _tx) => {
    if db.has_counted_old_moves { return }
    for id in matches_moved_back(db) { db.moves.put(id, db.moves_of(id) + 1) }
    db.has_counted_old_moves = true
  })
}

fn matches_moved_back(db: State) -> List<Text> {
  board = db.notices.all().values()
  (moves, renamings) = (old_data.moves_on(board), old_data.renamings_on(board))
  db.fixtures.all().to_list().filter_map(((id, fixture)) => {
    if db.is_signed_by_both(id, fixture) { return none }

    // If it had a sheet for this week when it left, both moves came after the week began.
    start = old_data.earliest_save_in_week(id, fixture)
    firsts = old_data.names_of(db, fixture.first, renamings)
    seconds = old_data.names_of(db, fixture.second, renamings)
    own = moves.filter(it => {
      it.at >= start and firsts.any(a => seconds.any(b => old_data.is_move_of(it, a, b)))
    })

    if own.size >= 2 and own[1..].any(it => old_data.is_move_to(it, fixture.week)) {
      id
    } else {
      none
    }
  })
}
