// The only ways to the table of sheets, which is private so that no other code can even count them.
// The claims in main.stet say who may call each of these.
part of state

pub fn State.read_sheet(self, match_id: Str, club_id: Str) -> Sheet? {
  claim identical(result, @sheet(match_id, club_id))

  look_inside(@sheets.get((match_id, club_id)), club_id)
}

pub fn State.put_sheet(edit self, match_id: Str, club_id: Str, sheet: Sheet) {
  @sheets.put((match_id, club_id), seal(club_id, sheet))
}

pub fn State.remove_sheet(edit self, match_id: Str, club_id: Str) {
  @sheets.remove((match_id, club_id))
}

// The claim lets the proofs of the rules follow a sheet into its table.
fn seal(club_id: Str, sheet: Sheet) -> Private<Sheet> {
  claim look_inside(result, club_id) is some(inside) and identical(inside, sheet)

  Private(club_id, sheet)
}

// ## For claims

pub spec fn State.sheet(self, match_id: Str, club_id: Str) -> Sheet? {
  look_inside(@sheets.row((match_id, club_id)), club_id)
}

pub spec fn State.sheet_row(self, key: (Text, Text)) -> Private<Sheet>? { @sheets.row(key) }

// Whether nothing has changed but this club's sheet for this match, and the squads. A table that's
// added later has to stay the same too.
pub spec fn State.differs_only_in_secret(self, was: State, match_id: Str, club_id: Str) -> Bool {
  identical(self, State { ..was, sheets: @sheets, archers: @archers })
    and @sheets.differs_only_at(was.sheets, (match_id, club_id))
}

pub spec fn State.differs_only_in_signatures(self, was: State) -> Bool {
  identical(self, State { ..was, signatures: @signatures })
}
