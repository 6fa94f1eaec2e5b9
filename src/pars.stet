// An archer's par is what they usually shoot. It only ever comes from matches that have opened.
import server/backend { ServerZone }
import ../share/weeks
import ./access
import ./calendar
import ./club_record
import ./duels { Card, Pars, Score }
import ./state { Fixture, MatchPars, State }

// How many of an archer's latest scores make their par.
pub const scores_used = 5

pub fn par_of(latest_first: [Score]) -> Score? {
  claim (result is none) == latest_first.is_empty()

  // It's the middle one of the last five, or the higher of two middle ones.
  claim if result is some(par) {
    spec recent = latest_first[..min(5, latest_first.size)]
    recent.has(par)
      and 2 * recent.count(score => score < par) <= recent.size
      and 2 * recent.count(score => score > par) < recent.size
  }

  by_size = latest_first[..min(scores_used, latest_first.size)].sorted()
  by_size.get(by_size.size / 2)
}

fn pars_from(latest_first: [Card]) -> Pars {
  // Each archer's par comes from all of their own scores, and nobody else's.
  claim every id: Text { result.get(id) == par_of(scores_of(id, latest_first)) }

  var scores = Map<Text, List<Score>>(), pars = Pars()
  for i, card in latest_first {
    invariant every id: Text { (scores.get(id) else []) == scores_of(id, latest_first[..i]) }

    scores.get_or_insert(card.archer_id, []).push(card.score)
  }

  for id, own in scores {
    invariant every other: Text {
      pars.get(other) == if _rest.has(other) { none } else { par_of(scores.get(other) else []) }
    }

    if par_of(own) is some(par) { pars[id] = par }
  }

  pars
}

spec fn scores_of(archer_id: Str, cards: [Card]) -> [Score] {
  cards.filter(it => it.archer_id == archer_id).map(it => it.score)
}

// Returns the pars that a club's archers have for a match, whether or not they shoot in it.
pub fn of_club(db: State, club_id: Str, fixture: Fixture, zone: ServerZone) -> Pars {
  claim never uses access.own_sheet
  claim never uses access.own_squad

  pars_from(
    club_record.matches_of(db, club_id)
      .flat_map(it => counted_cards(db, it, club_id, fixture, zone))
  )
}

pub fn of_match(db: State, fixture: Fixture, zone: ServerZone) -> MatchPars {
  MatchPars {
    first: of_club(db, fixture.first, fixture, zone),
    second: of_club(db, fixture.second, fixture, zone),
  }
}

// Whether the scores from `earlier`, which has this id, count toward the pars for `fixture`.
fn counts_for(db: State, id: Str, earlier: Fixture, fixture: Fixture, zone: ServerZone) -> Bool {
  // It's the same round, and both sheets were signed before the week began.
  claim result
    == (earlier.round == fixture.round
      and (every club_id in [earlier.first[..], earlier.second[..]] {
        db.signatures.row((id, club_id)) is some(it)
          and zone.to_local(it.at).date.day_number() < fixture.week.day_number()
      }))

  earlier.round == fixture.round and [earlier.first[..], earlier.second[..]].all(club_id => {
    db.signatures.get((id, club_id)) is some(it)
      and not weeks.has_begun(fixture.week, calendar.today(it.at, zone))
  })
}

// Returns the club's cards from one of its matches, if they count toward the pars for `fixture`.
fn counted_cards(
  db: State,
  shot: (Text, Fixture),
  club_id: Str,
  fixture: Fixture,
  zone: ServerZone,
) -> List<Card> {
  (id, earlier) = shot
  if not counts_for(db, id, earlier, fixture, zone) { return [] }
  club_record.opened_cards(db, shot, club_id)
}

// Two leagues that have the same matches, signatures and opened sheets have the same pars, whatever
// is on their sealed ones.
pub proof fn no_par_depends_on_a_sealed_sheet(
  a: State,
  b: State,
  club_id: Str,
  fixture: Fixture,
  zone: ServerZone,
) {
  require identical(a.fixtures, b.fixtures) and identical(a.signatures, b.signatures)
  require every id: Text {
    identical(access.signed_sheets(a, id), access.signed_sheets(b, id))
  }

  claim identical(of_club(a, club_id, fixture, zone), of_club(b, club_id, fixture, zone))

  flat_map_same(
    club_record.matches_of(a, club_id),
    it => counted_cards(a, it, club_id, fixture, zone),
    club_record.matches_of(b, club_id),
    it => counted_cards(b, it, club_id, fixture, zone),
  )
}
