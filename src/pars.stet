// An archer's par is what they usually shoot. It only ever comes from matches that have opened.
import server/backend { ServerZone }
import ../share/weeks
import ./access
import ./calendar
import ./duels { Card, Pars, Score }
import ./state { Fixture, MatchPars, State }

// How many of an archer's latest scores make their par.
pub const scores_used = 5

pub fn par_of(latest_first: [Score]) -> Score? {
  claim (result is none) == latest_first.is_empty()

  // It's the middle one of the last five, or the higher of two middle ones.
  claim if result is some(par) {
    spec recent = latest_first[..min(5, latest_first.size)]
    recent.has(par)
      and 2 * recent.count(score => score < par) <= recent.size
      and 2 * recent.count(score => score > par) < recent.size
  }

  by_size = latest_first[..min(scores_used, latest_first.size)].sorted()
  by_size.get(by_size.size / 2)
}

fn pars_from(latest_first: [Card]) -> Pars {
  // Each archer's par comes from all of their own scores, and nobody else's.
  claim every id: Text {
    result.get(id) == par_of(latest_first.filter(it => it.archer_id == id).map(it => it.score))
  }

  var scores = Map<Text, List<Score>>(), pars = Pars()
  for card in latest_first { scores.get_or_insert(card.archer_id, []).push(card.score) }
  for id, own in scores {
    if par_of(own) is some(par) { pars[id] = par }
  }

  pars
}

// Returns the pars that a club's archers have for a match, whether or not they shoot in it.
pub fn of_club(db: State, club_id: Str, fixture: Fixture, zone: ServerZone) -> Pars {
  claim never uses access.own_sheet
  claim never uses access.own_squad

  counted =
    matches_of(db, club_id).filter(((id, earlier)) => counts_for(db, id, earlier, fixture, zone))
  pars_from(counted.flat_map(((id, earlier)) => opened_cards(db, id, earlier, club_id)))
}

pub fn of_match(db: State, fixture: Fixture, zone: ServerZone) -> MatchPars {
  MatchPars {
    first: of_club(db, fixture.first, fixture, zone),
    second: of_club(db, fixture.second, fixture, zone),
  }
}

// Returns them with their ids, latest week first. That leaves out any that were called off.
pub fn matches_of(db: State, club_id: Str) -> List<(Text, Fixture)> {
  db.fixtures.all_by(it => it.booking).under(club_id).reversed().to_list()
}

// Whether the scores from `earlier`, which has this id, count toward the pars for `fixture`.
fn counts_for(db: State, id: Str, earlier: Fixture, fixture: Fixture, zone: ServerZone) -> Bool {
  // It's the same round, and both sheets were signed before the week began.
  claim result
    == (earlier.round == fixture.round
      and (every club_id in [earlier.first[..], earlier.second[..]] {
        db.signatures.row((id, club_id)) is some(it)
          and zone.to_local(it.at).date.day_number() < fixture.week.day_number()
      }))

  earlier.round == fixture.round and [earlier.first[..], earlier.second[..]].all(club_id => {
    db.signatures.get((id, club_id)) is some(it)
      and not weeks.has_begun(fixture.week, calendar.today(it.at, zone))
  })
}

fn opened_cards(db: State, id: Str, fixture: Fixture, club_id: Str) -> List<Card> {
  (first, second) = access.opened_sheets(db, id) else return []
  if club_id == fixture.first { first.cards } else { second.cards }
}
