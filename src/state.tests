// These tests break each rule in rules.stet on purpose. The mutations never do, so nothing else
// would notice if a rule were weakened or removed.

import ./duels { Score }

pub fn empty_state() -> State { State {} }

// Ann is Mull's captain and Bo is its witness. Cy and Di have those posts on Skye.
fn sample_state() -> State {
  var sample = State {}
  for id in ["mull", "skye"] { sample.clubs.put(id, a_club) }
  sample.places.put("ann", place("mull", :captain))
  sample.places.put("bo", place("mull", :witness))
  sample.places.put("cy", place("skye", :captain))
  sample.places.put("di", place("skye", :witness))
  sample.seasons.put("spring", Season { name: "Spring" })
  sample.fixtures.put("match", a_fixture)
  put_sheet(edit sample, "mull", a_sheet)
  sample.notices.put(1, a_notice)
  sample.has_held_old_archers = true
  sample
}

fn place(club_id: Str, post: Post) -> Place { Place { club_id, post, email: "" } }

const monday = Date { year: 2027, month: 3, day: 1 }
const next_monday = Date { year: 2027, month: 3, day: 8 }

const a_fixture = Fixture {
  season_id: "spring",
  first: "mull",
  second: "skye",
  round: :bray,
  week: monday,
}

const a_sheet = Sheet {
  shot_on: monday,
  cards: [Card { archer_id: "1", name: "Morag", score: 300 }],
  remarks: "",
  authors: Set.of(["ann"]),
  step: :with_witness,
}

fn put_sheet(edit db: State, club_id: Str, sheet: Sheet) {
  db.sheets.put(("match", club_id), Private(club_id, sheet))
}

fn sign(edit db: State, club_id: Str, witness_id: Str) {
  db.signatures.put(("match", club_id), Signature { witness_id, witness: "", at: Moment.epoch() })
}

fn sign_for_mull(edit db: State) { sign(edit db, "mull", "bo") }

fn sign_for_both(edit db: State) {
  sign(edit db, "mull", "bo")
  sign(edit db, "skye", "di")
}

// These post a notice and count a move too, so that a test of another rule doesn't pass just for
// the lack of one.
fn put_match(edit db: State, fixture: Fixture?, id: Str = "match") {
  if db.fixtures.get(id)?.week != fixture?.week { db.moves.put(id, db.moves_of(id) + 1) }
  if fixture is some(it) { db.fixtures.put(id, it) } else { db.fixtures.remove(id) }
  post_notice(edit db, "The match has changed.")
}

fn adjust(edit db: State, adjustment: Adjustment?) {
  key = ("spring", 1)
  if adjustment is some(it) { db.adjustments.put(key, it) } else { db.adjustments.remove(key) }
  post_notice(edit db, "The points have changed.")
}

const changes_post = "is now a member of A club."
const comes_in = "was brought into A club from outside, as a member."

fn make_member(edit db: State, id: Str) {
  was_inside = db.is_in_a_club(id) and db.places.get(id)?.club_id == "mull"
  db.places.put(id, place("mull", :member))
  post_notice(edit db, if was_inside { " {changes_post}" } else { " {comes_in}" })
}

fn remove_from_club(edit db: State, id: Str) {
  db.places.remove(id)
  post_notice(edit db, " was removed from A club.")
}

// The users in the sample have no names.
fn post_notice(edit db: State, text: Str, author: Str = "") {
  db.notices.insert(db.notices.size() + 1, Notice { at: Moment.epoch(), author, text })
}

const a_notice = Notice { at: Moment.epoch(), author: "Someone", text: "Something" }
const a_club = Club { name: "A club", island: "An island", color: :red }

// Returns whether the rules let `user_id` make this edit to the sample, on `next_monday`. The user
// "secretary" has that role.
fn is_allowed(user_id: Str, make_edit: fn(edit State)) -> Bool {
  is_allowed_after(_ => {}, user_id, make_edit)
}

// The same, once `set_up` has changed the sample.
fn is_allowed_after(set_up: fn(edit State), user_id: Str, make_edit: fn(edit State)) -> Bool {
  var before = sample_state()
  set_up(edit before)
  role: Role = if user_id == "secretary" { :secretary } else { :member }
  now = time.parse("2027-03-08T09:00:00Z") else never
  var after = copy before, tx = saved_state.fake_tx(user_id, now, role.rank())
  make_edit(edit after)
  saved_state.run_rules(before, after, edit tx)
  tx.broken_rule is none
}

test "only a secretary sets someone else's name" {
  expect is_allowed(each("ann", "secretary"), db => db.names.put("ann", "Ann"))
  expect not is_allowed("bo", db => db.names.put("ann", "Ann"))
}

test "only a secretary edits clubs, and none is removed" {
  expect is_allowed("secretary", db => db.clubs.put("yell", a_club))
  expect not is_allowed("ann", db => db.clubs.put("yell", a_club))
  expect not is_allowed("secretary", db => db.clubs.remove("mull"))
}

test "the notice board is never rewritten" {
  expect is_allowed("secretary", db => db.notices.put(2, a_notice))
  expect not is_allowed("secretary", db => db.notices.put(1, Notice { ..a_notice, text: "" }))
  expect not is_allowed("secretary", db => db.notices.remove(1))
}

test "a post is given by that club's captain or a secretary, and never to themselves" {
  expect is_allowed(each("ann", "secretary"), db => make_member(edit db, "bo"))
  expect is_allowed(each("ann", "bo", "secretary"), db => remove_from_club(edit db, "bo"))
  expect is_allowed("ed", db => db.places.put("ed", place("mull", :applicant)))
  expect not is_allowed(each("bo", "cy"), db => db.places.put("bo", place("mull", :captain)))
  expect not is_allowed(each("ann", "cy"), db => db.places.put("bo", place("skye", :member)))
  expect not is_allowed("bo", db => db.places.remove("ann"))
  expect not is_allowed("ann", db => db.places.put("ed", place("mull", :member)))
  expect not is_allowed("secretary", db => make_member(edit db, "secretary"))
}

test "while a club has a captain, only its captains bring anyone in" {
  earlier = each(none, some(place("mull", :applicant)), some(place("skye", :member)))
  for has_captain in [true, false] {
    expect is_allowed_after(
      db => {
        if earlier is some(it) { db.places.put("ed", it) }
        if not has_captain { db.places.remove("ann") }
      },
      "secretary",
      db => make_member(edit db, "ed"),
    ) != has_captain
  }

  // Nor can one change unseat the captain and bring someone in.
  expect not is_allowed("secretary", db => {
    db.places.remove("ann")
    make_member(edit db, "ed")
  })
}

test "only its captain changes a club's squad" {
  archer = Archer { name: "Morag" }
  expect is_allowed("ann", db => db.archers.put(("mull", "1"), archer))
  expect not is_allowed(each("bo", "cy", "secretary"), db => db.archers.put(("mull", "1"), archer))
}

test "only its captain holds a club's archer back, and that's never undone" {
  key = ("mull", "1")
  hold = Hold { match_ids: ["match"] }
  expect is_allowed("ann", db => db.holds.put(key, hold))
  expect not is_allowed(each("bo", "cy", "secretary"), db => db.holds.put(key, hold))
  expect not is_allowed_after(db => db.holds.put(key, hold), "ann", db => db.holds.remove(key))
  expect not is_allowed_after(db => db.holds.put(key, hold), "ann", db => {
    db.holds.put(key, Hold { match_ids: [] })
  })

  // The first start on old data does so too.
  expect is_allowed_after(db => db.has_held_old_archers = false, "", db => {
    db.holds.put(key, hold)
    db.has_held_old_archers = true
  })
}

fn add_archers(edit db: State, club_id: Str, count: Int) {
  for _ in 0..count {
    db.archers.put((club_id, "{db.archers.size()}"), Archer { name: "Morag" })
  }
}

test "a squad doesn't grow past its limit" {
  for count in [500, 501] {
    expect is_allowed_after(
      db => add_archers(edit db, "skye", 1),
      "ann",
      db => add_archers(edit db, "mull", count),
    ) == (count == 500)
  }

  // One that was saved before there was a limit can still be kept.
  expect is_allowed_after(db => add_archers(edit db, "mull", 501), "ann", db => {
    db.archers.put(("mull", "0"), Archer { name: "Morag", is_retired: true })
  })
}

test "an archer's or a club's name is saved with no stray spaces" {
  name = each("Al Bo", " Al", "Al ", "Al  Bo", "Al\nBo", "Al\u{a0}Bo")
  key = ("mull", "1")
  archer = Archer { name }
  expect is_allowed("ann", db => db.archers.put(key, archer)) == (name == "Al Bo")
  expect is_allowed("secretary", db => db.clubs.put("mull", Club { ..a_club, name }))
    == (name == "Al Bo")

  // One that was saved before there was such a rule can still be kept.
  expect is_allowed_after(db => db.archers.put(key, archer), "ann", db => {
    db.archers.put(key, Archer { ..archer, is_retired: true })
  })
}

test "only a secretary edits seasons, and none is removed" {
  expect is_allowed("secretary", db => db.seasons.put("summer", Season { name: "Summer" }))
  expect not is_allowed("ann", db => db.seasons.put("summer", Season { name: "Summer" }))
  expect not is_allowed("secretary", db => db.seasons.remove("spring"))
}

fn make_handicap(edit db: State, season_id: Str = "spring") {
  db.seasons.put(season_id, Season { name: "Spring", scoring: :handicap })
  post_notice(edit db, "The scoring has changed.")
}

test "once a sheet is signed, its season keeps its scoring" {
  expect is_allowed("secretary", db => make_handicap(edit db))
  signer = each("mull", "skye")
  expect not is_allowed_after(
    db => sign(edit db, signer, "bo"),
    "secretary",
    db => make_handicap(edit db),
  )
  expect is_allowed_after(sign_for_mull, "secretary", db => db.seasons.put("spring", Season {
    name: "Lent",
  }))

  expect is_allowed_after(
    db => {
      sign_for_mull(edit db)
      db.seasons.put("summer", Season { name: "Summer" })
    },
    "secretary",
    db => make_handicap(edit db, season_id: "summer"),
  )
}

test "a change to a season's scoring is posted" {
  season = Season { name: "Spring", scoring: :handicap }
  expect not is_allowed("secretary", db => db.seasons.put("spring", season))
  expect is_allowed("secretary", db => db.seasons.put("summer", season))
}

test "only a secretary sets a match" {
  rematch = Fixture { ..a_fixture, week: next_monday }
  expect is_allowed("secretary", db => db.fixtures.put("rematch", rematch))
  expect not is_allowed("ann", db => db.fixtures.put("rematch", rematch))
  expect not is_allowed("ann", db => put_match(edit db, none))
}

test "only its captain enters a club's scores" {
  emptied = Sheet { ..a_sheet, cards: [] }
  expect is_allowed("ann", db => put_sheet(edit db, "mull", emptied))
  for other in ["bo", "cy", "secretary"] {
    expect not is_allowed(other, db => put_sheet(edit db, "mull", Sheet {
      ..emptied,
      authors: Set.of([Text("ann"), Text(other)]),
    }))

    expect not is_allowed(other, db => db.sheets.remove(("match", "mull")))
  }

  expect not is_allowed("ann", db => put_sheet(edit db, "mull", Sheet {
    ..emptied,
    authors: Set(),
  }))

  expect not is_allowed("ann", db => db.sheets.put(("match", "mull"), Private("skye", emptied)))
}

test "a witness can send a sheet back, but not correct it" {
  returned = Sheet { ..a_sheet, step: :sent_back("Check Morag's total.") }
  expect is_allowed("bo", db => put_sheet(edit db, "mull", returned))
  expect not is_allowed("di", db => put_sheet(edit db, "mull", returned))
  expect not is_allowed("bo", db => put_sheet(edit db, "mull", Sheet { ..returned, cards: [] }))
  expect not is_allowed("bo", db => put_sheet(edit db, "mull", Sheet { ..returned, moves: 1 }))
}

test "a signed sheet never changes" {
  emptied = Sheet { ..a_sheet, cards: [] }
  expect not is_allowed_after(sign_for_mull, "ann", db => put_sheet(edit db, "mull", emptied))
  expect not is_allowed_after(sign_for_mull, each("bo", "secretary"), db => {
    db.signatures.remove(("match", "mull"))
  })
}

test "a sheet is signed by its club's witness, who didn't enter it, and only if it can be true" {
  expect is_allowed("bo", sign_for_mull)
  for other in ["ann", "di", "secretary"] {
    expect not is_allowed(other, db => sign(edit db, "mull", each(other, "bo")))
  }

  expect not is_allowed("di", db => sign(edit db, "skye", "di"))
  unfit = each(
    Sheet { ..a_sheet, step: :draft },
    Sheet { ..a_sheet, authors: Set.of(["ann", "bo"]) },
    Sheet { ..a_sheet, shot_on: next_monday },
    Sheet { ..a_sheet, cards: [] },
    Sheet { ..a_sheet, cards: [Card { archer_id: "1", name: "Morag", score: 301 }] },
  )
  expect not is_allowed_after(db => put_sheet(edit db, "mull", unfit), "bo", sign_for_mull)
}

const some_pars = MatchPars { first: Map.of(["1"], id => (Text(id), Score(250))), second: Map() }

test "pars are saved just as a handicap match opens, and never change" {
  (is_handicap, is_last, has_pars) = (each(true, false), each(true, false), each(true, false))
  expect is_allowed_after(
    db => {
      if is_handicap { make_handicap(edit db) }
      if is_last { sign(edit db, "skye", "di") }
    },
    "bo",
    db => {
      sign_for_mull(edit db)
      if has_pars { db.pars.put("match", some_pars) }
    },
  ) == (has_pars == (is_handicap and is_last))

  expect not is_allowed_after(
    db => {
      make_handicap(edit db)
      sign_for_both(edit db)
      if has_pars { db.pars.put("match", some_pars) }
    },
    each("bo", "secretary"),
    db => {
      if has_pars and is_last { return db.pars.remove("match") }
      db.pars.put("match", MatchPars { ..some_pars, first: Map() })
    },
  )
}

test "it takes both captains to move a match" {
  proposed = Fixture { ..a_fixture, proposal: Proposal { club_id: "mull", week: next_monday } }
  moved = Fixture { ..a_fixture, week: next_monday }
  expect is_allowed("ann", db => put_match(edit db, proposed))
  expect not is_allowed(each("bo", "cy"), db => put_match(edit db, proposed))
  expect not is_allowed("cy", db => put_match(edit db, moved))
  for user in ["ann", "cy", "di"] {
    expect is_allowed_after(
      db => put_match(edit db, proposed),
      user,
      db => put_match(edit db, moved),
    ) == (user == "cy")
  }
}

test "every move is counted, for good" {
  (count, is_moved) = (each(none, some(1), some(2), some(3)), each(true, false))
  expect is_allowed_after(db => db.moves.put("match", 2), "secretary", db => {
    if is_moved {
      put_match(edit db, Fixture { ..a_fixture, week: next_monday })
    }

    if count is some(it) { db.moves.put("match", it) } else { db.moves.remove("match") }
  }) == (count == 3 or (count == 2 and not is_moved))
}

test "a sheet has its match's count of moves as it's saved, and as it's signed" {
  sheet = Sheet { ..a_sheet, remarks: "Again", moves: each(0, 1, 2) }
  expect is_allowed_after(
    db => db.moves.put("match", 1),
    "ann",
    db => put_sheet(edit db, "mull", sheet),
  ) == (sheet.moves == 1)
  expect is_allowed_after(db => {
    db.moves.put("match", 1)
    put_sheet(edit db, "mull", sheet)
  }, "bo", sign_for_mull) == (sheet.moves == 1)
}

test "a match keeps its clubs and round, and once signed, its week" {
  changed = each(Fixture { ..a_fixture, round: :wa_18 }, Fixture { ..a_fixture, second: "yell" })
  expect not is_allowed("secretary", db => put_match(edit db, changed))
  moved = Fixture { ..a_fixture, week: next_monday }
  expect is_allowed("secretary", db => put_match(edit db, moved))
  expect not is_allowed_after(sign_for_mull, "secretary", db => put_match(edit db, moved))
  expect not is_allowed_after(sign_for_mull, "secretary", db => put_match(edit db, none))
}

test "once both sheets are signed, the result stands" {
  called_off = Fixture { ..a_fixture, ruling: Ruling { walkover_to: none, reason: "Storm" } }
  expect is_allowed_after(sign_for_mull, "secretary", db => put_match(edit db, called_off))
  expect not is_allowed("ann", db => put_match(edit db, called_off))
  expect not is_allowed_after(db => put_match(edit db, called_off), "bo", sign_for_mull)
  expect not is_allowed_after(sign_for_both, "secretary", db => put_match(edit db, called_off))
}

fn awarded_to(club_id: Str) -> Fixture {
  Fixture { ..a_fixture, ruling: Ruling { walkover_to: club_id, reason: "No sheet" } }
}

test "a walkover only goes to the one club that has signed" {
  for winner in ["mull", "skye", "yell"] {
    award = awarded_to(winner)
    expect is_allowed_after(sign_for_mull, "secretary", db => put_match(edit db, award))
      == (winner == "mull")
    expect not is_allowed("secretary", db => put_match(edit db, award))
    rematch = Fixture { ..award, week: Date { year: 2027, month: 2, day: 22 } }
    expect not is_allowed("secretary", db => put_match(edit db, rematch, id: "rematch"))
  }

  expect not is_allowed_after(
    db => sign(edit db, "yell", "ed"),
    "secretary",
    db => put_match(edit db, awarded_to("yell")),
  )
}

test "a walkover waits until the week is over" {
  later = Fixture { ..a_fixture, week: next_monday }
  expect not is_allowed_after(
    db => {
      put_match(edit db, later)
      sign_for_mull(edit db)
    },
    "secretary",
    db => put_match(edit db, Fixture { ..later, ruling: awarded_to("mull").ruling }),
  )
}

test "only a secretary adjusts points, and that stays on record" {
  penalty = Adjustment { club_id: "mull", points: -2, reason: "Late" }
  for user in ["secretary", "cy"] {
    expect is_allowed(user, db => adjust(edit db, penalty)) == (user == "secretary")
  }

  expect not is_allowed_after(db => adjust(edit db, penalty), "secretary", db => {
    adjust(edit db, none)
  })
}

fn ed_applies(edit db: State) {
  db.names.put("ed", "Ed")
  db.names.put("secretary", "Flora")
  db.places.put("ed", place("mull", :applicant))
}

fn ed_applies_with_no_captain(edit db: State) {
  ed_applies(edit db)
  db.places.remove("ann")
}

test "a secretary's appointments are posted" {
  (earlier, words, other_words) = each<(Place?, Str, Str)>(
    (some(place("mull", :witness)), changes_post, comes_in),
    (some(place("mull", :applicant)), comes_in, changes_post),
    (some(place("skye", :witness)), comes_in, changes_post),
    (none, comes_in, changes_post),
  )
  (text, author, is_fair) = each(
    (Text("Ed {words}"), "Flora", true),
    ("Ed {words}", "Someone else", false),
    ("Bo {words}", "Flora", false),
    ("Ed {words.replace("member", "witness")}", "Flora", false),
    ("Ed {words.replace("A club", "another club")}", "Flora", false),
    ("Ed {words} Their address is ed@example.com.", "Flora", false),
    ("Ed {other_words}", "Flora", false),
  )
  expect is_allowed_after(
    db => {
      ed_applies_with_no_captain(edit db)
      if earlier is some(it) { db.places.put("ed", it) } else { db.places.remove("ed") }
    },
    "secretary",
    db => {
      db.places.put("ed", place("mull", :member))
      post_notice(edit db, text, author)
    },
  ) == is_fair

  expect is_allowed_after(ed_applies, "ann", db => db.places.put("ed", place("mull", :member)))
  expect not is_allowed_after(ed_applies_with_no_captain, "secretary", db => {
    db.places.put("ed", place("mull", :member))
  })
}

test "it's posted when a secretary removes or renames one of a club's people" {
  (post, is_renamed, is_posted) = (each(Post.all), each(true, false), each(true, false))
  expect is_allowed_after(
    db => {
      db.names.put("ed", "Ed")
      db.places.put("ed", place("mull", post))
    },
    "secretary",
    db => {
      if is_renamed { db.names.put("ed", "Edwin") } else { db.places.remove("ed") }
      if is_posted { post_notice(edit db, "It's done.") }
    },
  ) == (is_posted or post is :applicant)
}

test "a ruling, a move, a match's removal and an adjustment are posted" {
  called_off = Fixture { ..a_fixture, ruling: Ruling { walkover_to: none, reason: "Storm" } }
  moved = Fixture { ..a_fixture, week: next_monday }
  penalty = Adjustment { club_id: "mull", points: -2, reason: "Late" }
  (decision, is_posted) =
    (each("call off", "reopen", "move", "remove", "adjust"), each(true, false))
  expect is_allowed_after(
    db => if decision == "reopen" { put_match(edit db, called_off) },
    "secretary",
    db => {
      match decision {
        "call off" => db.fixtures.put("match", called_off)
        "reopen" => db.fixtures.put("match", a_fixture)
        "move" => {
          db.fixtures.put("match", moved)
          db.moves.put("match", 1)
        }
        "remove" => db.fixtures.remove("match")
        else => db.adjustments.put(("spring", 1), penalty)
      }

      if is_posted { post_notice(edit db, "It's decided.") }
    },
  ) == is_posted
}
