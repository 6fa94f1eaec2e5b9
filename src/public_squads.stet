// What anyone may know of a squad.
import ./access
import ./club_record
import ./state { State }

pub data PublicArcher { id: Text, name: Text, has_opened_score: Bool }

// Leaves out those who have retired, and any whose name could give away a sealed sheet.
pub fn of_club(db: State, club_id: Str) -> List<PublicArcher> {
  // Each is in the squad under that name. One who is held back is only here if they're on an opened
  // sheet, or the matches that they waited for have opened.
  claim every it in result {
    db.archer(club_id, it.id) is some(saved)
      and saved.name == it.name
      and not saved.is_retired
      and (club_record.is_on_opened_sheet(db, club_id, it.id) or has_waited(db, club_id, it.id))
  }

  // Nobody else is left out.
  claim every id: Text {
    if db.archer(club_id, id)?.is_retired == false and has_waited(db, club_id, id) {
      any it in result { it.id == id }
    }
  }

  seen = club_record.archers_with_scores(db, club_id)
  db.read_squad(club_id)
    .filter(it => is_public(db, club_id, it, seen))
    .map(((id, archer)) => PublicArcher { id, name: archer.name, has_opened_score: seen.has(id) })
}

fn is_public(db: State, club_id: Str, row: (Text, state.Archer), seen: Set<Text>) -> Bool {
  claim result == (not row.1.is_retired and (seen.has(row.0) or has_waited(db, club_id, row.0)))

  (id, archer) = row
  not archer.is_retired and (seen.has(id) or db.read_hold(club_id, id).all(it => is_open(db, it)))
}

pub proof fn no_public_squad_depends_on_a_sealed_sheet(a: State, b: State, club_id: Str) {
  require a.differs_only_in_sheets(b)
  require every id: Text {
    identical(access.signed_sheets(a, id), access.signed_sheets(b, id))
  }

  claim identical(of_club(a, club_id), of_club(b, club_id))

  flat_map_same(
    club_record.matches_of(a, club_id),
    it => club_record.opened_cards(a, it, club_id),
    club_record.matches_of(b, club_id),
    it => club_record.opened_cards(b, it, club_id),
  )

  seen = club_record.archers_with_scores(a, club_id)
  filter_same(
    a.read_squad(club_id),
    it => is_public(a, club_id, it, seen),
    it => is_public(b, club_id, it, seen),
  )
}

spec fn has_waited(db: State, club_id: Str, id: Str) -> Bool {
  db.hold(club_id, id) is not some(hold)
    or (every it in hold.match_ids { access.has_opened(db, it) })
}

fn is_open(db: State, match_id: Str) -> Bool {
  db.fixtures.get(match_id) is some(fixture) and db.is_signed_by_both(match_id, fixture)
}
