// A match's result, and what it gives each club in the table. This finds the match's sheets and
// pars, and duels.stet compares the scores.
import ./access
import ./duels
import ./duels { Comparison }
import ./standings
import ./standings { Outing }
import ./state { Fixture, MatchPars, Sheet, State }

// The result of a match is the comparison of its two signed sheets, each under its own club and
// with the pars that were saved for it.
pub spec fn result_of(db: State, id: Str) -> Comparison? {
  (first, second) = try access.signed_sheets(db, id)
  pars = db.pars.row(id)
  duels.compare(
    duels.competitors(first.cards, pars?.first else Map()),
    duels.competitors(second.cards, pars?.second else Map()),
  )
}

// Adding, renaming and retiring an archer each claim to change nothing but the squads.
pub proof fn no_result_depends_on_a_squad(db: State, was: State, id: Str) {
  require db.differs_only_in_squads(was)
  claim identical(result_of(db, id), result_of(was, id))
}

// Returns none until both sheets are signed.
pub fn of_match(db: State, id: Str) -> Comparison? {
  claim identical(result, result_of(db, id))

  // With no pars saved, as in a level season, each duel goes to the higher score as shot.
  claim if db.pars.row(id) is none and result is some(compared) {
    every it in compared.duels {
      (it.first_points == 2) == (it.first.score > it.second.score)
        and (it.first_points == 1) == (it.first.score == it.second.score)
    }
  }

  (first, second) = try access.opened_sheets(db, id)
  from_sheets(db, id, first, second)
}

// This is for a caller that has the match's opened sheets already. A level match has no pars.
pub fn from_sheets(db: State, id: Str, first: Sheet, second: Sheet) -> Comparison {
  pars = db.pars.get(id) else MatchPars { first: Map(), second: Map() }
  duels.compare(
    duels.competitors(first.cards, pars.first),
    duels.competitors(second.cards, pars.second),
  )
}

// Returns one for each club, or none if the match doesn't count in the table.
pub fn outings_in(db: State, id: Str, fixture: Fixture) -> List<Outing> {
  claim if fixture.ruling?.walkover_to is some(winner) {
    result
      == [standings.walkover(fixture.first, winner), standings.walkover(fixture.second, winner)]
  } else if result_of(db, id) is some(it) {
    result == [
      standings.outing(fixture.first, it.first_points, it.second_points),
      standings.outing(fixture.second, it.second_points, it.first_points),
    ]
  } else {
    result.is_empty()
  }

  if fixture.ruling?.walkover_to is some(winner) {
    return [fixture.first[..], fixture.second[..]].map(
      club_id => standings.walkover(club_id, winner)
    )
  }

  compared = of_match(db, id) else return []
  [
    standings.outing(fixture.first, compared.first_points, compared.second_points),
    standings.outing(fixture.second, compared.second_points, compared.first_points),
  ]
}
