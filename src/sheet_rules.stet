// The rules about sheets and their signatures.
part of state

fn sheet_rules(before: State, after: State, edit tx: saved_state.Tx) {
  State { fixtures, sheets, signatures, .. } = after

  sheets_are_own = sheets.all_changes(before.sheets, (key, old_row, new_row) => {
    if new_row is none { return not fixtures.has(key.0) }  // It can only go with its match.
    (was, now) = (look_inside(old_row, key.1), look_inside(new_row, key.1))
    is_captains_edit(before, tx.user_id, key.1, was, now)
      or is_sent_back(before, tx.user_id, key.1, was, now)
  })

  kept_sheets = tx.keeps_rule("only its captain enters a club's scores", sheets_are_own)
  proved require kept_sheets

  // That's how `can_witness` tells that a sheet was handed in since the last move. By the rule
  // above, nobody else can change its count.
  counts_are_current = sheets.all_changes(before.sheets, (key, _, new_row) => {
    new_row is none
      or not before.has_post(tx.user_id, key.1, :captain)
      or look_inside(new_row, key.1)?.moves == before.moves_of(key.0)
  })

  kept_counts =
    tx.keeps_rule("a captain saves a sheet with its match's count of moves", counts_are_current)
  proved require kept_counts

  signed_sheets_stand = signatures.all_old_rows(before.signatures, _ => false)
    and sheets.all_changes(before.sheets, (key, _, _) => not after.is_signed(key.0, key.1))
  kept_signed = tx.keeps_rule("a signed sheet never changes", signed_sheets_stand)
  proved require kept_signed

  is_witnessed = signatures.all_changes(before.signatures, (key, _, signature) => {
    signature?.witness_id == tx.user_id and can_witness(before, tx.user_id, key.0, key.1)
  })

  kept_witnesses = tx.keeps_rule(
    "a sheet is signed by its club's witness, who didn't enter it, and only if it can be true",
    is_witnessed,
  )
  proved require kept_witnesses
}

fn look_inside(stored: Private<Sheet>?, club_id: Str) -> Sheet? {
  (try stored).read(private_rows.read_as(club_id))
}

// A sheet belongs to its club, and remembers every captain who has had a hand in it.
fn is_captains_edit(before: State, user_id: Str, club_id: Str, was: Sheet?, now: Sheet?) -> Bool {
  sheet = now else return false
  before.has_post(user_id, club_id, :captain)
    and sheet.authors.has(user_id)
    and (was is not some(earlier) or earlier.authors.all(id => sheet.authors.has(id)))
}

// A witness can change nothing on a sheet but whose hands it's in.
fn is_sent_back(before: State, user_id: Str, club_id: Str, was: Sheet?, now: Sheet?) -> Bool {
  (some(earlier), some(sheet)) = (was, now) else return false
  before.has_post(user_id, club_id, :witness)
    and sheet.step is :sent_back(_)
    and sheet == Sheet { ..earlier, step: sheet.step }
}

// This doesn't share signing.stet's helpers, so a mistake in one of those can't pass here too.
fn can_witness(before: State, user_id: Str, match_id: Str, club_id: Str) -> Bool {
  fixture = before.fixtures.get(match_id) else return false
  sheet = look_inside(before.sheets.get((match_id, club_id)), club_id) else return false
  before.has_post(user_id, club_id, :witness)
    and (club_id == fixture.first or club_id == fixture.second)
    and fixture.ruling is none
    and sheet.step is :with_witness
    and sheet.moves == before.moves_of(match_id)
    and not sheet.authors.has(user_id)
    and 0 <= sheet.shot_on.day_number() - fixture.week.day_number() <= 6
    and not sheet.cards.is_empty()
    and sheet.cards.all(card => card.score <= fixture.round.max_score)
}
