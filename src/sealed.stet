// The only ways to the sheets and the squads, whose tables are private so that no other code can
// even count them. A squad is as secret as a sheet, since a newcomer on a sheet joins it. The
// claims in main.stet say who may call these.
part of state

pub fn State.read_sheet(self, match_id: Str, club_id: Str) -> Sheet? {
  claim identical(result, @sheet(match_id, club_id))

  look_inside(@sheets.get((match_id, club_id)), club_id)
}

pub fn State.put_sheet(edit self, match_id: Str, club_id: Str, sheet: Sheet) {
  @sheets.put((match_id, club_id), seal(club_id, sheet))
}

pub fn State.remove_sheet(edit self, match_id: Str, club_id: Str) {
  @sheets.remove((match_id, club_id))
}

// Returns the archers with their ids.
pub fn State.read_squad(self, club_id: Str) -> List<(Text, Archer)> {
  claim every (id, archer) in result { @archer(club_id, id) == archer }
  claim every id: Text {
    if @archer(club_id, id) is not none {
      any found in result { found.0 == id }
    }
  }

  @archers.all().under(club_id).to_list().map(((key, archer)) => (copy key.1, copy archer))
}

pub fn State.put_archer(edit self, club_id: Str, id: Str, archer: Archer) {
  @archers.put((club_id, id), archer)
}

// `match_id` is that of the sheet that they're added on, if any.
pub fn State.add_archer(edit self, club_id: Str, id: Str, archer: Archer, match_id: Text?) {
  @archers.insert((club_id, id), archer)
  if match_id is some(it) { @hold_back(club_id, id, [it]) }
}

pub fn State.hold_back(edit self, club_id: Str, id: Str, match_ids: List<Text>) {
  @holds.insert((club_id, id), Hold { match_ids })
}

// Returns the matches that have to open before this archer is listed.
pub fn State.read_hold(self, club_id: Str, id: Str) -> List<Text> {
  @holds.get((club_id, id))?.match_ids else []
}

// The claim lets the proofs of the rules follow a sheet into its table.
fn seal(club_id: Str, sheet: Sheet) -> Private<Sheet> {
  claim look_inside(result, club_id) is some(inside) and identical(inside, sheet)

  Private(club_id, sheet)
}

// ## For claims

pub spec fn State.sheet(self, match_id: Str, club_id: Str) -> Sheet? {
  look_inside(@sheets.row((match_id, club_id)), club_id)
}

pub spec fn State.sheet_row(self, key: (Text, Text)) -> Private<Sheet>? { @sheets.row(key) }

pub spec fn State.archer(self, club_id: Str, id: Str) -> Archer? { @archers.row((club_id, id)) }

pub spec fn State.hold(self, club_id: Str, id: Str) -> Hold? { @holds.row((club_id, id)) }

// Whether every squad is as it was, apart from new archers who are held back for this match.
pub spec fn State.has_only_gained_newcomers(self, was: State, match_id: Str) -> Bool {
  every key: (Text, Text) {
    (@archers.row(key) == was.archers.row(key) and @holds.row(key) == was.holds.row(key))
      or (was.archers.row(key) is none
        and @holds.row(key) is some(hold)
        and hold.match_ids.has(match_id))
  }
}

// In these, a table that's added later has to stay the same too.
pub spec fn State.differs_only_in_squads(self, was: State) -> Bool {
  identical(self, State { ..was, archers: @archers })
}

pub spec fn State.differs_only_in_sheets(self, was: State) -> Bool {
  identical(self, State { ..was, sheets: @sheets })
}

// Whether nothing has changed but this club's sheet for this match, and the squads.
pub spec fn State.differs_only_in_secret(self, was: State, match_id: Str, club_id: Str) -> Bool {
  identical(self, State { ..was, sheets: @sheets, archers: @archers, holds: @holds })
    and @sheets.differs_only_at(was.sheets, (match_id, club_id))
}

pub spec fn State.differs_only_in_signatures_and_pars(self, was: State) -> Bool {
  identical(self, State { ..was, signatures: @signatures, pars: @pars })
}
