// The harm that the claims in main.stet and access.stet are there to prevent, stated without them.
// Until both clubs have signed, what one has on its sheet, or whether it has one at all, makes no
// difference to what an outsider is told, even in a refusal. These are the two queries that show a
// sheet, and the one that shows outsiders a squad. Nothing calls this code.
import server/backend { Now, ServerZone, User }
import ./access
import ./matches
import ./pars
import ./public_squads
import ./sheets
import ./squad_lists
import ./state { Sheet, State }

// What a club's sheet might have been instead.
pub data OtherSheet { match_id: Text, club_id: Text, sheet: Sheet? }

pub fn a_match_page_keeps_the_secret(
  edit db: State,
  user: User?,
  now: Now,
  zone: ServerZone,
  id: Text,
  other: OtherSheet,
) -> ProofOnly<Bool> fails nothing {
  claim result

  if not is_sealed_from(db, user, other) { return proof_only(true) }
  before = outcome(() => matches.one(user, db, now, zone, id))
  swap_in(edit db, other)
  after = outcome(() => matches.one(user, db, now, zone, id))
  proof_only(identical(before, after))
}

pub fn an_own_sheet_keeps_the_secret(
  edit db: State,
  user: User,
  now: Now,
  zone: ServerZone,
  id: Text,
  other: OtherSheet,
) -> ProofOnly<Bool> fails nothing {
  claim result

  if not is_sealed_from(db, user, other) { return proof_only(true) }
  before = outcome(() => sheets.own(user, db, now, zone, id))
  spec was = db
  swap_in(edit db, other)
  prove every it: Text {
    identical(access.signed_sheets(db, it), access.signed_sheets(was, it))
  }

  if db.places.get(user.id)?.club_id is some(club_id) and db.fixtures.get(id) is some(fixture) {
    proof pars.no_par_depends_on_a_sealed_sheet(db, was, club_id, fixture, zone)
  }

  after = outcome(() => sheets.own(user, db, now, zone, id))
  proof_only(identical(before, after))
}

// This keeps the squads as they are. `sheets.save` claims that those who join one are held back.
pub fn the_squad_lists_keep_the_secret(
  edit db: State,
  zone: ServerZone,
  id: Text,
  other: OtherSheet,
) -> ProofOnly<Bool> fails nothing {
  claim result

  if not is_sealed_from(db, none, other) { return proof_only(true) }
  before = outcome(() => squad_lists.of_match(db, zone, id))
  spec was = db
  swap_in(edit db, other)
  prove every it: Text {
    identical(access.signed_sheets(db, it), access.signed_sheets(was, it))
  }

  if db.fixtures.get(id) is some(fixture) {
    proof pars.no_par_depends_on_a_sealed_sheet(db, was, fixture.first, fixture, zone)
    proof pars.no_par_depends_on_a_sealed_sheet(db, was, fixture.second, fixture, zone)
    proof public_squads.no_public_squad_depends_on_a_sealed_sheet(db, was, fixture.first)
    proof public_squads.no_public_squad_depends_on_a_sealed_sheet(db, was, fixture.second)
  }

  after = outcome(() => squad_lists.of_match(db, zone, id))
  proof_only(identical(before, after))
}

// This doesn't ask access.stet, or a mistake there would change the rule along with the code.
fn is_sealed_from(db: State, user: User?, other: OtherSheet) -> Bool {
  is_insider = user is some(it)
    and db.places.get(it.id) is some(place)
    and place.club_id == other.club_id
    and place.post is not :applicant
  has_opened = db.fixtures.get(other.match_id) is some(fixture)
    and db.signatures.has((other.match_id, fixture.first))
    and db.signatures.has((other.match_id, fixture.second))
  not is_insider and not has_opened
}

fn swap_in(edit db: State, other: OtherSheet) {
  if other.sheet is some(sheet) {
    db.put_sheet(other.match_id, other.club_id, sheet)
  } else {
    db.remove_sheet(other.match_id, other.club_id)
  }
}

type Outcome<T, E> = replied(T) | refused(E)

fn outcome<T, E>(ask: fn() -> T fails E) -> Outcome<T, E> {
  :replied(ask() catch refusal { return :refused(refusal) })
}
