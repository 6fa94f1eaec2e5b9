// The two squads, as everyone sees them on a match's page until it opens or is ruled on.
import extra/text_order
import server/backend { ServerZone }
import ./access
import ./clubs
import ./clubs { Badge }
import ./duels { Pars, Score }
import ./fixtures
import ./pars
import ./state { State }

pub data ListedArcher { key id: Text, name: Text, has_page: Bool, par: Score? }

pub data SquadList { club: Badge, archers: List<ListedArcher> }

pub data SquadLists { first: SquadList, second: SquadList, is_handicap: Bool }

// Gives none if the match has a result or a ruling.
export query of_match(db: State, zone: ServerZone, id: Text) -> SquadLists? by anyone {
  fixture = fixtures.find(db, id)
  if fixture.ruling is not none or db.is_signed_by_both(id, fixture) { return none }
  is_handicap = db.is_handicap(fixture)
  known = if is_handicap { some(pars.of_match(db, fixture, zone)) } else { none }
  SquadLists {
    first: list_of(db, fixture.first, known?.first else Map()),
    second: list_of(db, fixture.second, known?.second else Map()),
    is_handicap,
  }
}

fn list_of(db: State, club_id: Str, known: Pars) -> SquadList {
  archers = access.public_squad(db, club_id)
    .map(it => ListedArcher {
      id: it.id,
      name: it.name,
      has_page: it.has_opened_score,
      par: known.get(it.id),
    })
    .sorted_by(archer => text_order.sort_key(archer.name))
  SquadList { club: clubs.badge(db, club_id), archers }
}
