// A club's own sheet for a match, and how its captain fills it in.
import calls { Edit }
import time { Date }
import server/backend { Now, ServerZone, Tx, User }
import ../share/rounds { Round }
import ../share/weeks
import ./access
import ./access { Viewer }
import ./account
import ./alerts
import ./calendar
import ./clubs
import ./duels
import ./duels { Card, Pars, Score }
import ./fixtures
import ./pars
import ./squads
import ./squads { Archer }
import ./state { Fixture, Name, Remarks, Sheet, State, Step }

// What a captain's form edits. An archer who didn't shoot has no score.
pub data Entries {
  shot_on: Date?,
  lines: List<Line>,
  newcomers: List<Newcomer> = [],
  remarks: Remarks,
}

pub data Line { key archer_id: Text, score: Score? }

// Someone who shot but isn't in the squad yet. `row` only tells the form's rows apart.
pub data Newcomer { key row: Int, name: Name, score: Score }

// `archers` is the whole squad, since a form can keep the line of one who retires while it's open.
// `days` are those on which they can have shot so far.
pub data Editor { entries: Entries, archers: List<Archer>, days: List<Date> }

// A sheet as it's read, best score first.
pub data Paper { match_id: Text, club_id: Text, shot_on: Date, cards: List<Card>, remarks: Text }

pub fn paper(match_id: Str, club_id: Str, sheet: Sheet) -> Paper {
  Sheet { shot_on, cards, remarks, .. } = sheet
  Paper { match_id, club_id, shot_on, cards: duels.best_first(cards), remarks }
}

// Moving a match can't touch its sealed sheets. So one that was handed in before a move still says
// that it's with the witness, though that has lapsed and it's the captain who has to act.
pub table Lapse | reason: Str {
  out_of_week   | "This wasn't shot in the agreed week."
  match_moved   | "The match has moved."
}

pub fn lapse_of(db: State, match_id: Str, fixture: Fixture, sheet: Sheet) -> Lapse? {
  if not weeks.has(fixture.week, sheet.shot_on) { return :out_of_week }
  if sheet.moves != db.moves_of(match_id) { :match_moved } else { none }
}

// Returns whose hands it's in now.
pub fn step_of(db: State, match_id: Str, fixture: Fixture, saved: Sheet?) -> Step {
  sheet = saved else return :draft
  has_lapsed = sheet.step is :with_witness and lapse_of(db, match_id, fixture, sheet) is not none
  if has_lapsed { :draft } else { sheet.step }
}

pub data Signed { witness: Text, at: Moment }

pub fn signed(db: State, match_id: Str, club_id: Str) -> Signed? {
  db.signatures.get((match_id, club_id)).map(it => Signed { witness: it.witness, at: it.at })
}

// `paper` is none until something has been saved, and `editor` is for a captain who may edit now.
// `pars` go with the editor, in a handicap match.
pub data OwnSheet {
  club_id: Text,
  step: Step,
  paper: Paper?,
  signed: Signed?,
  witnesses: List<Text>,  // the names of those who could sign it
  editor: Editor?,
  pars: Pars?,
  may_sign: Bool,
  may_send_back: Bool,
}

export query own(user: User, db: State, now: Now, zone: ServerZone, match_id: Text) -> OwnSheet {
  // Nobody is asked to sign a sheet, or told to wait for that, unless its day is in the agreed
  // week, and it was handed in since the match last moved.
  claim if succeeds and (result.may_sign or result.step is :with_witness) {
    db.fixtures.row(match_id) is some(it)
      and result.paper is some(shown)
      and 0 <= shown.shot_on.day_number() - it.week.day_number() <= 6
      and db.sheet(match_id, result.club_id)?.moves == db.moves_of(match_id)
  }

  (viewer, fixture) = (access.viewer(db, user), fixtures.find(db, match_id))
  club_id =
    viewer.side_in(fixture) else fail calls.forbidden("You aren't in either of these clubs.")
  (sheet, today) = (access.own_sheet(db, viewer, match_id, club_id), calendar.today(now, zone))
  can_change = fixture.ruling is none and not db.is_signed(match_id, club_id)
  step = step_of(db, match_id, fixture, sheet)
  is_waiting = can_change and step is :with_witness
  may_enter =
    can_change and viewer.may(:enter_scores, club_id) and weeks.has_begun(fixture.week, today)
  OwnSheet {
    club_id,
    step,
    paper: sheet.map(it => paper(match_id, club_id, it)),
    signed: signed(db, match_id, club_id),
    witnesses: clubs.holders_of(db, club_id, :witness)
      .filter(id => sheet?.authors.has(id) != true)
      .map(id => account.name_of(db, id)),
    editor: if may_enter { editor(db, viewer, club_id, fixture, sheet, today) } else { none },
    pars: if may_enter and db.is_handicap(fixture) {
      pars.of_club(db, club_id, fixture, zone)
    } else {
      none
    },
    may_sign: is_waiting and sheet is some(it) and viewer.may_sign(club_id, it),
    may_send_back: is_waiting and viewer.may(:witness_sheet, club_id),
  }
}

fn editor(
  db: State,
  viewer: Viewer,
  club_id: Str,
  fixture: Fixture,
  sheet: Sheet?,
  today: Date,
) -> Editor {
  archers = squads.archers_of(db, viewer, club_id)
  lines = archers.filter_map(archer => {
    score = score_of(sheet, archer.id)
    if archer.is_retired and score is none { none } else { Line { archer_id: archer.id, score } }
  })

  days = fixture.week.through(weeks.last_day(fixture.week)).filter(day => day <= today)
  entries = Entries {
    // If the match has been moved since, the captain has to choose the day again.
    shot_on: days.first_where(day => day == sheet?.shot_on),
    lines,
    remarks: sheet?.remarks else "",
  }

  Editor { entries, archers, days }
}

fn score_of(sheet: Sheet?, archer_id: Str) -> Score? {
  (try sheet).cards.first_where(card => card.archer_id == archer_id)?.score
}

export mutation save(
  user: User,
  edit db: State,
  edit tx: Tx,
  zone: ServerZone,
  match_id: Text,
  club_id: Text,
  change: Edit<Entries>,
  is_for_witness: Bool,
) -> Entries {
  // Nothing that an outsider can see changes, and only this club is mailed.
  claim if succeeds { db.differs_only_in_secret(old db, match_id, club_id) }
  claim before alerts.tell(club_id: told, match_id: about) { told == club_id and about == match_id }

  // So whoever joins the squad here is held back for this match, which hasn't opened.
  claim if succeeds {
    db.has_only_gained_newcomers(old db, match_id) and not access.has_opened(db, match_id)
  }

  // Every other save waits for this one, so it can't go through the squad again for each line.
  claim State.read_squad.calls.size <= 4

  (viewer, today) = (access.viewer(db, user), calendar.today(tx.now, zone))
  fixture = fixture_to_work_on(db, viewer, :enter_scores, match_id, club_id)
  if not weeks.has_begun(fixture.week, today) {
    fail calls.invalid("Scores can't be entered until {calendar.describe(fixture.week)}.")
  }

  saved = access.own_sheet(db, viewer, match_id, club_id)
  shown = editor(db, viewer, club_id, fixture, saved, today)
  entries = change.over(shown.entries)
  shot_on = shown.days.first_where(day => day == entries.shot_on) else fail calls.invalid(
    "Choose the day that you shot on. It has to be in the agreed week, and not still to come."
  )
  check_scores(entries, shown.archers, fixture.round)

  names = entries.newcomers.map(it => copy it.name)
  newcomer_ids = squads.enroll(edit db, edit tx, viewer, club_id, names, match_id)
  cards = cards_for(entries, newcomer_ids, squads.archers_of(db, viewer, club_id))
  if is_for_witness and cards.is_empty() {
    fail calls.invalid("Enter at least one score before you hand the sheet to a witness.")
  }

  var authors = saved?.authors else Set<Text>()
  authors.add(tx.user_id)
  step: Step = if is_for_witness { :with_witness } else { :draft }
  sheet = Sheet {
    shot_on,
    cards,
    remarks: entries.remarks,
    authors,
    step,
    moves: db.moves_of(match_id),
  }

  db.put_sheet(match_id, club_id, sheet)
  if is_for_witness and step_of(db, match_id, fixture, saved) is not :with_witness {
    alerts.tell(db, edit tx, club_id, :witness, match_id, :to_sign)
  }

  editor(db, viewer, club_id, fixture, sheet, today).entries
}

fn check_scores(entries: Entries, squad: [Archer], round: Round) {
  var unscored = Set.of(squad.map(it => copy it.id))
  for i, line in entries.lines {
    score = line.score else continue
    if not unscored.swap_remove(line.archer_id) {
      fail calls.invalid("Each score has to be for a different archer in your squad.")
    }

    check_score(score, round, field: "change.lines[{i}].score")
  }

  for i, newcomer in entries.newcomers {
    check_score(newcomer.score, round, field: "change.newcomers[{i}].score")
  }
}

fn check_score(score: Score, round: Round, field: Str) {
  if score > round.max_score {
    fail calls.invalid("The most for a {round.title} is {round.max_score}.", field)
  }
}

// Returns a card for each score, in the order of the squad, which the newcomers have joined.
fn cards_for(entries: Entries, newcomer_ids: [Text], squad: [Archer]) -> List<Card> {
  var scores = Map<Text, Score>()
  for line in entries.lines {
    if line.score is some(score) { scores[line.archer_id] = score }
  }

  for i, id in newcomer_ids { scores[id] = entries.newcomers[i].score }
  squad.filter_map(archer => {
    Card { archer_id: archer.id, name: archer.name, score: try scores.get(archer.id) }
  })
}

// Returns the match, if the viewer may do `action` to the club's sheet for it.
pub fn fixture_to_work_on(
  db: State,
  viewer: Viewer,
  action: access.Action,
  match_id: Str,
  club_id: Str,
) -> Fixture {
  viewer.permit(action, club_id)
  fixture = fixtures.find(db, match_id)
  if not fixture.has_club(club_id) { fail calls.forbidden("Your club isn't in this match.") }
  if db.is_signed(match_id, club_id) {
    fail calls.invalid("This sheet has been signed, so it can't change.")
  }

  fixtures.check_not_ruled_on(fixture)
  fixture
}
