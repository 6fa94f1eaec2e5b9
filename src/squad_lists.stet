// The two squads, as everyone sees them on a match's page until it opens or is ruled on.
import server/backend { ServerZone }
import ./access
import ./clubs
import ./clubs { Badge }
import ./duels { Pars, Score }
import ./fixtures
import ./naming
import ./pars
import ./public_squads
import ./state { State }

pub data ListedArcher { key id: Text, name: Text, has_page: Bool, par: Score? }

pub data SquadList { club: Badge, archers: List<ListedArcher> }

pub data SquadLists { first: SquadList, second: SquadList, is_handicap: Bool }

// Gives none if the match has a result or a ruling.
export query of_match(db: State, zone: ServerZone, id: Text) -> SquadLists? by anyone {
  claim if succeeds {
    db.fixtures.row(id) is some(it)
      and (result is none) == (it.ruling is not none or access.has_opened(db, id))
  }

  // Each club has its own archers, with the pars that `signing.sign` would save now.
  claim if succeeds and result is some(lists) and db.fixtures.row(id) is some(it) {
    spec saved = pars.of_match(db, it, zone)
    spec has_pars = db.seasons.row(it.season_id)?.scoring == :handicap
    lists.is_handicap == has_pars
      and is_list_of(db, it.first, lists.first, if has_pars { saved.first } else { Map() })
      and is_list_of(db, it.second, lists.second, if has_pars { saved.second } else { Map() })
  }

  fixture = fixtures.find(db, id)
  if db.is_finished(id, fixture) { return none }
  is_handicap = db.is_handicap(fixture)
  known = if is_handicap { some(pars.of_match(db, fixture, zone)) } else { none }
  SquadLists {
    first: list_of(db, fixture.first, known?.first else Map()),
    second: list_of(db, fixture.second, known?.second else Map()),
    is_handicap,
  }
}

spec fn is_list_of(db: State, club_id: Str, list: SquadList, known: Pars) -> Bool {
  squad = public_squads.of_club(db, club_id)
  list.club.id == club_id
    and list.archers.size == squad.size
    and (every it in list.archers {
      it.par == known.get(it.id) and (any own in squad { own.id == it.id and own.name == it.name })
    })
}

fn list_of(db: State, club_id: Str, known: Pars) -> SquadList {
  archers = public_squads.of_club(db, club_id)
    .map(it => ListedArcher {
      id: it.id,
      name: it.name,
      has_page: it.has_opened_score,
      par: known.get(it.id),
    })
    .sorted_by(archer => naming.sort_key(archer.name))
  SquadList { club: clubs.badge(db, club_id), archers }
}
