import test_tabs { BrowserTab, css, role }
import server/scenarios { anonymous, kill, move_clock, start, wait }
import ./account { joined, sign_in_by_form, signed_in }
import ./fixtures { march }
import ./main { play }
import ./posts { holder, let_in }
import ./signing
import ./teams { Team, add_team, mull_against_skye, paper_seen_by, scores_seen_by, sheet_seen_by }

with scenarios

test "a sheet is seen by its own club, and by nobody else" {
  play(() => {
    (id, mull, skye) = mull_against_skye()
    mull.hand_in(id, [480, 600, 0])
    for insider in [copy mull.witness, let_in(mull.captain, "ann", mull.id, :member)] {
      expect scores_seen_by(insider, id) == [600, 480, 0]
      expect sheet_seen_by(insider, id).editor is none
    }

    applicant = joined("bo")
    applicant.send(Server.posts.ask_to_join(mull.id))
    for outsider in [applicant, signed_in("secretary")] {
      expect outsider.send(Server.sheets.own(id)) fails e and e.kind is :forbidden
    }

    expect anonymous().send(Server.sheets.own(id)) fails e and e.kind is :signed_out
    expect sheet_seen_by(skye.captain, id).paper is none
  })
}

test "only its own captain enters a club's scores, and only for its own matches" {
  play(() => {
    ((id, mull, skye), yell) = (mull_against_skye(), add_team("Yell"))
    change = mull.entering(id, [500])
    for other in [copy mull.witness, copy skye.captain, signed_in("secretary")] {
      expect other.send(Server.sheets.save(id, mull.id, change, true)) fails e
        and e.message == "Only this club's captain can enter its scores."
    }

    expect yell.captain.send(Server.sheets.save(id, yell.id, change, true)) fails e
      and e.message == "Your club isn't in this match."
  })
}

// Returns why the captain's sheet is refused once `spoil` has changed it.
fn refusal_of(team: Team, match_id: Str, spoil: fn(edit Entries)) -> Text {
  shown = sheet_seen_by(team.captain, match_id).editor else never
  var typed = Entries { ..shown.entries, shot_on: march(1) }
  typed.lines[0].score = 500
  spoil(edit typed)
  saving = Server.sheets.save(match_id, team.id, Edit.of(shown.entries, typed), true)
  _ = team.captain.send(saving) catch e { return e.message }
  "It was saved."
}

test "a sheet that can't be true is refused, with the reason" {
  play(() => {
    (id, mull, _) = mull_against_skye()
    expect refusal_of(mull, id, it => it.lines[0].score = 601)
      == "The most for a Portsmouth is 600."
    expect refusal_of(mull, id, it => it.lines[0].score = none).contains("at least one score")
    expect refusal_of(mull, id, it => it.lines[1] = it.lines[0]).contains("a different archer")
    expect refusal_of(mull, id, it => it.lines[0].archer_id = "ringer").contains("in your squad")
    twin = Newcomer { row: 1, name: "mull 1", score: 500 }
    expect refusal_of(mull, id, it => it.newcomers.push(twin)).contains("already in the squad")
    twins = [
      Newcomer { row: 1, name: "Ailsa", score: 1 },
      Newcomer { row: 2, name: "AILSA", score: 2 },
    ]
    expect refusal_of(mull, id, it => it.newcomers.extend(twins)).contains("already in the squad")
    expect refusal_of(mull, id, it => it.shot_on = march(2)).contains("not still to come")

    // A sheet can be late, as long as it was shot in time.
    move_clock(240h)
    expect refusal_of(mull, id, it => it.shot_on = march(8)).contains("in the agreed week")
    expect refusal_of(mull, id, it => it.shot_on = march(1).plus_days(-1)).contains("agreed week")
    expect refusal_of(mull, id, it => it.shot_on = march(7)) == "It was saved."
  })
}

test "scores can't be entered before the week begins" {
  play(() => {
    (id, mull, _) = mull_against_skye(day: 8)
    expect sheet_seen_by(mull.captain, id).editor is none
    blank = Entries { shot_on: march(8), lines: [], remarks: "" }
    expect mull.captain.send(Server.sheets.save(id, mull.id, Edit.of(blank, blank), false)) fails e
      and e.message == "Scores can't be entered until the week of March 8, 2027."
  })
}

test "a save from an old screen doesn't undo a newer one, which outlasts a restart" {
  play(() => {
    (id, mull, _) = mull_against_skye()
    stale = mull.entering(id, [100])
    mull.hand_in(id, [500, 400])
    kill()
    start([])
    expect mull.captain.send(Server.sheets.save(id, mull.id, stale, true)) fails e
      and e.code == "changed_elsewhere"
    expect scores_seen_by(mull.captain, id) == [500, 400]
  })
}

test "an archer who retires keeps a score that they've shot, and gets no new line" {
  play(() => {
    (id, mull, _) = mull_against_skye()
    mull.hand_in(id, [500])
    for archer in mull.captain.send(Server.squads.list(mull.id))[..2] {
      mull.captain.send(Server.squads.set_retired(mull.id, archer.id, true))
    }

    shown = sheet_seen_by(mull.captain, id).editor else never
    listed =
      shown.archers.filter(archer => shown.entries.lines.any(it => it.archer_id == archer.id))
    expect listed.map(it => copy it.name) == ["Mull 1", "Mull 3", "Mull 4", "Mull 5"]
  })
}

test "a stray space doesn't put an archer on a sheet twice" {
  play(() => {
    (id, mull, _) = mull_against_skye()
    twin = Newcomer { row: 1, name: "Mull  1", score: 500 }
    expect refusal_of(mull, id, it => it.newcomers.push(twin))
      == "Mull 1 is already in the squad. For a namesake, add an initial."
  })
}

test "newcomers keep their own scores, and can fill a squad but not overfill it" {
  play(() => {
    (id, mull, _) = mull_against_skye()
    crowd = List.filled_by(496, i => Newcomer { row: i, name: "Archer {i}", score: i })
    full = "A squad can have up to 500 archers, counting retired ones."
    expect refusal_of(mull, id, it => it.newcomers = crowd) == full
    expect refusal_of(mull, id, it => it.newcomers = crowd[1..]) == "It was saved."
    cards = copy paper_seen_by(mull.witness, id).value.cards
    expect cards.size == 496 and cards[1..].all(it => it.name == "Archer {it.score}")
    expect mull.captain.send(Server.squads.add(mull.id, "Ailsa")) fails e and e.message == full
    mull.hand_in(id, [500])
  })
}

// ## Through the page

test "a captain is told of each mistake, and then hands the sheet in" with test_tabs {
  play(() => {
    (id, mull, _) = mull_against_skye()
    tab = mull.captain.open_tab("/matches/{id}")
    tab.type("Mull 2", "5l0")
    tab.type("Mull 4", "640")
    tab.type("Day shot", "Monday, Mar 1")
    tab.click("Save draft")
    expect tab.count(css(".score-lines > :nth-child(2) .field-error")) == 1
    tab.type("Mull 2", "510")
    tab.click("Save draft")
    expect tab.texts(css(".score-lines > :nth-child(4) .field-error"))
      == ["The most for a Portsmouth is 600."]

    tab.type("Mull 4", "540")
    tab.click("Save draft")
    tab.reload()
    expect tab.value("Mull 4") == "540" and tab.is_visible("2 scores entered")
    expect sheet_seen_by(mull.witness, id).step is :draft

    tab.click("Hand to witness")
    expect tab.is_visible("Waiting for mull-witness to sign.")
    expect tab.texts(css(".paper span")) == ["Mull 4", "540", "Mull 2", "510"]
    expect not tab.is_visible("Sign as witness")
  })
}

test "a captain adds a missing archer on the sheet itself" with test_tabs {
  play(() => {
    (id, mull, _) = mull_against_skye()
    tab = mull.captain.open_tab("/matches/{id}")
    tab.type("Mull 1", "510")
    tab.type("Day shot", "Monday, Mar 1")
    tab.click("Add an archer")
    tab.type("New archer's name", "Ailsa")
    tab.type("New archer's score", "620")
    tab.click("Save draft")
    expect tab.texts(css(".newcomer .field-error")) == ["The most for a Portsmouth is 600."]
    tab.type("New archer's score", "520")
    expect tab.is_visible("2 scores entered")
    tab.click("Save draft")
    expect tab.value("Ailsa") == "520" and tab.count(css(".newcomer")) == 0
    tab.click("Hand to witness")
    expect tab.texts(css(".paper span")) == ["Ailsa", "520", "Mull 1", "510"]
    expect mull.captain.send(Server.squads.list(mull.id)).size == 6
  })
}

test "a captain can keep the score of an archer who was retired as they typed" with test_tabs {
  play(() => {
    (id, mull, _) = mull_against_skye()
    tab = mull.captain.open_tab("/matches/{id}")
    tab.type("Mull 1", "510")
    tab.type("Day shot", "Monday, Mar 1")
    archer = copy mull.captain.send(Server.squads.list(mull.id))[0]
    mull.captain.send(Server.squads.set_retired(mull.id, archer.id, true))
    wait(20s)
    tab.click("Hand to witness")
    tab.click("Keep mine")
    tab.click("Hand to witness")
    expect tab.texts(css(".paper span")) == ["Mull 1", "510"]
  })
}

test "however the squad changes as a captain types, they hand in what their form shows"
    with test_tabs {
  set_time_limit(2m)
  (change, whose) = (each("add", "rename", "retire", "bring back"), each(0, 2))
  answer = each("Keep mine", "Use theirs")
  play(() => {
    (id, mull, _) = mull_against_skye()
    archer = copy mull.captain.send(Server.squads.list(mull.id))[whose]
    if change == "bring back" {
      mull.captain.send(Server.squads.set_retired(mull.id, archer.id, true))
    }

    tab = mull.captain.open_tab("/matches/{id}")
    for (name, score) in [("Mull 1", "510"), ("Mull 2", "520")] {
      if tab.is_visible(role(:field, name)) { tab.type(name, score) }
    }

    tab.type("Day shot", "Monday, Mar 1")
    match change {
      "add" => mull.captain.send(Server.squads.add(mull.id, "Ailsa"))
      "rename" => {
        _ = mull.captain.send(
          Server.squads.rename(mull.id, archer.id, Edit.of(archer.name, "Ailsa"))
        )
      }
      else => mull.captain.send(Server.squads.set_retired(mull.id, archer.id, change == "retire"))
    }

    wait(20s)
    tab.click("Save draft")
    if tab.is_visible(answer) { tab.click(answer) }
    shown = tab.texts(css(".score-lines label span"))
      .map(name => "{name} {tab.value(name)}")
      .filter(line => not line.ends_with(" "))
    expect shown.has("Mull 2 520")
    tab.click("Hand to witness")
    expect tab.is_visible("Waiting for mull-witness to sign.")
    cards = copy paper_seen_by(mull.witness, id).value.cards
    expect cards.map(it => "{it.name} {it.score}").sorted() == shown.sorted()
  })
}

test "a sheet is handed in, whatever the network does" with test_tabs {
  play(() => {
    (id, mull, _) = mull_against_skye()
    tab = mull.captain.open_tab("/matches/{id}")
    tab.type("Mull 1", "510")
    tab.type("Day shot", "Monday, Mar 1")
    tab.set_network(
      each(:lost_request(1), :lost_reply(1), :repeat(5s)),
      only: "/_calls/sheets/save",
    )
    tab.click("Hand to witness")
    wait(45s)
    expect tab.texts(css(".paper span")) == ["Mull 1", "510"]
  })
}

// ## Typing that hasn't been saved

fn newcomer_field(number: Int, field: Str) -> Text {
  // They come after the squad's five lines.
  css(".score-lines > :nth-child({5 + number}) [aria-label$='{field}']")
}

fn add_newcomer(tab: BrowserTab, name: Str, score: Str) {
  tab.click("Add an archer")
  number = tab.count(css(".newcomer"))
  tab.type(newcomer_field(number, "name"), name)
  if not score.is_empty() { tab.type(newcomer_field(number, "score"), score) }
}

// Returns what's in each of the form's fields, from the top.
fn form_of(tab: BrowserTab) -> List<Text> {
  var values = List.filled_by(5, i => tab.value("Mull {i + 1}"))
  for number in 1..=tab.count(css(".newcomer")) {
    for field in ["name", "score"] { values.push(tab.value(newcomer_field(number, field))) }
  }

  values + [tab.value("Day shot"), tab.value("Remarks")]
}

test "a reload puts back a sheet's newcomers and all the rest, still unsaved" with test_tabs {
  set_time_limit(2m)
  play(() => {
    (id, mull, _) = mull_against_skye()
    tab = mull.captain.open_tab("/matches/{id}")
    tab.type("Mull 1", "512")
    add_newcomer(tab, "Ailsa", "480")
    add_newcomer(tab, "Bo", "")
    tab.type("Day shot", "Monday, Mar 1")
    tab.type("Remarks", "Dead calm")
    tab.reload()
    expect form_of(tab)
      == ["512", "", "", "", "", "Ailsa", "480", "Bo", "", "2027-03-01", "Dead calm"]
    expect mull.captain.send(Server.squads.list(mull.id)).size == 5
    expect sheet_seen_by(mull.captain, id).paper is none

    tab.type(newcomer_field(2, "score"), "455")
    tab.click("Save draft")
    tab.reload()
    expect tab.count(css(".newcomer")) == 0 and tab.is_visible("3 scores entered")
    expect paper_seen_by(mull.captain, id).value.cards.map(it => "{it.name} {it.score}")
      == ["Mull 1 512", "Ailsa 480", "Bo 455"]
    expect mull.captain.send(Server.squads.list(mull.id)).size == 7
  })
}

type Typing = a_score | a_mistake | a_cleared_score | a_blank_row | rows_added_and_removed

test "whatever is typed, at whatever step the sheet is, a reload leaves the form as it was"
    with test_tabs {
  set_time_limit(2m)
  (typing, step) = (each(Typing.all), each("new", "draft", "with witness", "sent back"))
  play(() => {
    (id, mull, _) = mull_against_skye()
    if step != "new" {
      _ = mull.captain.send(
        Server.sheets.save(id, mull.id, mull.entering(id, [500, 400]), step != "draft")
      )
    }

    if step == "sent back" {
      mull.witness.send(Server.signing.send_back(paper_seen_by(mull.witness, id), "Check it"))
    }

    (tab, saved) = (mull.captain.open_tab("/matches/{id}"), sheet_seen_by(mull.captain, id))
    if step == "with witness" { tab.click("Make a correction") }
    tab.type("Remarks", "Dead calm")
    match typing {
      :a_score => tab.type("Mull 3", "512")
      :a_mistake => add_newcomer(tab, "Ailsa", "4B0")
      :a_cleared_score => tab.type("Mull 1", "")
      :a_blank_row => tab.click("Add an archer")
      :rows_added_and_removed => {
        for name in ["Ailsa", "Bo", "Calum"] { add_newcomer(tab, name, "{name.size}") }
        tab.click(css(".score-lines > :nth-child(7) button"))
      }
    }

    typed = form_of(tab)
    for _ in 0..2 {
      tab.reload()
      expect form_of(tab) == typed
    }

    expect sheet_seen_by(mull.captain, id) == saved
  })
}

fn type_a_secret(tab: BrowserTab) {
  tab.type("Mull 1", "512")
  add_newcomer(tab, "Ailsa", "480")
  tab.type("Day shot", "Monday, Mar 1")
  tab.reload()
  expect form_of(tab).has("Ailsa")
}

fn shows_the_secret(tab: BrowserTab) -> Bool {
  ["512", "Ailsa", "480"].any(it => tab.screen().contains(it))
    or tab.count(css(".newcomer")) > 0
    or (tab.is_visible(role(:field, "Mull 1")) and tab.value("Mull 1") != "")
}

test "what a captain has typed isn't shown to the next account on that device" with test_tabs {
  set_time_limit(2m)
  (next, ending) =
    (each("ann", "mull-witness", "skye-captain"), each("signs out", "expires", "expires on screen"))
  play(() => {
    (id, mull, _) = mull_against_skye()
    _ = let_in(mull.captain, "ann", mull.id, :captain)
    tab = mull.captain.open_tab("/matches/{id}")
    type_a_secret(tab)
    if ending == "signs out" { tab.click("Sign out") } else { move_clock(31 * 24h) }
    if ending == "expires on screen" {
      tab.click("Save draft")
    } else {
      tab.visit("/matches/{id}")
      expect not shows_the_secret(tab)
      tab.visit("/sign-in?for_match={id}")
    }

    sign_in_by_form(tab, next, "a-password")
    expect tab.is_visible("Your club's sheet") and not shows_the_secret(tab)
  })
}

test "signing out takes what a captain has typed off the device" with test_tabs {
  set_time_limit(2m)
  play(() => {
    (id, mull, _) = mull_against_skye()
    tab = mull.captain.open_tab("/matches/{id}")
    type_a_secret(tab)
    tab.click("Sign out")
    tab.visit("/sign-in?for_match={id}")
    sign_in_by_form(tab, "mull-captain", "a-password")
    expect tab.is_visible(role(:field, "Mull 1")) and not shows_the_secret(tab)
  })
}

test "what was typed for one club isn't put on the other's sheet" with test_tabs {
  set_time_limit(2m)
  play(() => {
    (id, mull, skye) = mull_against_skye()
    tab = mull.captain.open_tab("/matches/{id}")
    type_a_secret(tab)
    mull.captain.send(Server.posts.leave(mull.id))
    mull.captain.send(Server.posts.ask_to_join(skye.id))
    skye.captain.send(Server.posts.set(holder(skye.captain, skye.id, "mull-captain"), :captain))
    tab.reload()
    expect tab.is_visible(role(:field, "Skye 1")) and tab.count(css(".newcomer")) == 0
  })
}

test "what can't go back in its place after a reload is listed" with test_tabs {
  set_time_limit(2m)
  play(() => {
    (id, mull, _) = mull_against_skye()
    tab = mull.captain.open_tab("/matches/{id}")
    type_a_secret(tab)
    if each(true, false) {
      archer = copy mull.captain.send(Server.squads.list(mull.id))[0]
      mull.captain.send(Server.squads.set_retired(mull.id, archer.id, true))
    } else {
      mull.shoot_and_sign(id, [500])
    }

    tab.reload()
    expect ["Mull 1\n512", "Ailsa", "480"].all(it => tab.screen().contains(it))
  })
}
