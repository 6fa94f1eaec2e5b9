import tasks
import test_tabs { css, open_tab }
import server/scenarios { anonymous, move_clock, wait }
import ./account { signed_in }
import ./adjustments
import ./archers
import ./clubs { add_club }
import ./fixtures { add_match, march }
import ./league
import ./main { play }
import ./matches { public_page, terms_of }
import ./moving
import ./notices { newest_notice }
import ./rulings
import ./state { Ruling, Signature }
import ./teams { add_team, mull_against_skye }

with scenarios

pub fn add_season(name: Str, scoring: Scoring = :level) -> Text {
  signed_in("secretary").send(Server.seasons.add(name, scoring))
}

// ## The season that the front page shows

test "a new season isn't shown first until its matches begin" {
  play(() => {
    (mull, skye) = (add_club("Mull"), add_club("Skye"))
    _ = add_match(add_season("Winter"), mull, skye, march(1))
    _ = add_match(add_season("Spring"), mull, skye, march(8))
    expect anonymous().send(Server.seasons.list(none)).shown?.name == "Winter"
    move_clock(168h)
    expect anonymous().send(Server.seasons.list(none)).shown?.name == "Spring"
  })
}

test "a match that's put off from last season doesn't bring that season back to the front" {
  play(() => {
    (mull, skye, winter) = (add_club("Mull"), add_club("Skye"), add_season("Winter"))
    put_off = [march(1), march(8)].map(day => add_match(winter, mull, skye, day))
    _ = add_match(add_season("Spring"), mull, skye, march(15))
    signed_in("secretary").send(Server.moving.set_week(terms_of(put_off[1]), march(22)))
    move_clock(504h)
    expect anonymous().send(Server.seasons.list(none)).shown?.name == "Spring"
  })
}

// Checks that each query gives this season when it isn't asked for one.
fn expect_shown(season: Str) {
  visitor = anonymous()
  expect visitor.send(Server.seasons.list(none)).shown?.id == season
  expect visitor.send(Server.matches.list(none)) == visitor.send(Server.matches.list(season))
  expect visitor.send(Server.league.table(none)) == visitor.send(Server.league.table(season))
  expect visitor.send(Server.archers.list(none)) == visitor.send(Server.archers.list(season))
  expect visitor.send(Server.adjustments.list(none))
    == visitor.send(Server.adjustments.list(season))
}

test "a cup gives the front page back once it's finished" {
  play(() => {
    teams = [add_team("Mull"), add_team("Skye")]
    (winter, cup) = (add_season("Winter"), add_season("Cup"))
    in_winter = [1, 15, 29].map(day => add_match(winter, teams[0].id, teams[1].id, march(day)))
    final = add_match(cup, teams[0].id, teams[1].id, march(8))
    signed_in("secretary").send(Server.adjustments.add(cup, teams[0].id, 1, "Good sports"))
    expect_shown(winter)
    move_clock(168h)
    for team in teams {
      expect_shown(cup)
      team.shoot_and_sign(final, [500])
    }

    expect_shown(winter)
    move_clock(504h)
    expect_shown(winter)
    for id in in_winter {
      for team in teams { team.shoot_and_sign(id, [400]) }
    }

    move_clock(168h)
    expect_shown(winter)
  })
}

test "a season that's between matches stays ahead of an earlier one that's being finished" {
  play(() => {
    (mull, skye) = (add_team("Mull"), add_team("Skye"))
    (winter, spring) = (add_season("Winter"), add_season("Spring"))
    put_off = [1, 8].map(day => add_match(winter, mull.id, skye.id, march(day)))
    opener = add_match(spring, mull.id, skye.id, march(15))
    _ = add_match(spring, mull.id, skye.id, Date { year: 2027, month: 4, day: 5 })
    signed_in("secretary").send(Server.moving.set_week(terms_of(put_off[1]), march(22)))
    move_clock(504h)
    for team in [mull, skye] { team.shoot_and_sign(opener, [500]) }
    expect_shown(spring)
  })
}

// The seasons are added in this order.
type Added = first | second | third

type Week = Int where 0 <= it <= 8
type Ending = unsigned | first_signed | second_signed | played | walkover | called_off
data Booked { season: Added, week: Week, ending: Ending = :unsigned }

fn monday_of(week: Int) -> Date {
  Date { year: 2027, month: 3, day: 1 }.plus_days(7 * week) else never
}

fn saved(matches: [Booked]) -> State {
  var db = state.empty_state()
  for it in Added.all { db.seasons.put("{Int(it)}", state.Season { name: it.name }) }
  for i, it in matches.sorted_by(it => Int(it.season)) {
    (season_id, week) = ("{Int(it.season)}", monday_of(it.week))
    (id, first, second) = (i.zero_pad(4), "a{i}", "b{i}")
    ruling: Ruling? = match it.ending {
      :walkover => Ruling { walkover_to: first, reason: "Late" }
      :called_off => Ruling { walkover_to: none, reason: "Storm" }
      else => none
    }

    db.fixtures.put(id, Fixture { season_id, first, second, round: :bray, week, ruling })
    signature = Signature { witness_id: "", witness: "", at: Moment.epoch() }
    if it.ending is :first_signed | :played | :walkover { db.add_signature(id, first, signature) }
    if it.ending is :second_signed | :played { db.add_signature(id, second, signature) }
  }

  db
}

test "while none is finished, a season takes the front page when it begins, and at no other time" (
  drawn: List<Booked>,
) {
  matches = drawn.map(it => Booked { ..it, ending: :unsigned })
  db = saved(matches)
  var begun = Set<Added>(), shown = Added.third
  for week in 0..=8 {
    // Of two that begin together, it's the one that was added first.
    for season in reverse Added.all {
      if begun.has(season) or not matches.has(Booked { season, week }) { continue }
      begun.add(season)
      shown = season
    }

    expect chosen(db, none, monday_of(week)) == "{Int(shown)}"
  }
}

// This is written from NOTES.md. It goes back through the weeks until one fits.
fn modeled(matches: [Booked], today: Int) -> Added {
  begun = Added.all.filter(season => matches.any(it => it.season == season and it.week <= today))
  for week in reverse 0..=today {
    for season in begun {
      own = matches.filter(it => it.season == season)
      is_running = own.any(it => it.ending is :unsigned | :first_signed | :second_signed)
      if is_running and own.all(it => it.week >= week) { return season }
    }
  }

  for week in reverse 0..=8 {
    for season in begun {
      if matches.any(it => it.season == season and it.week == week) { return season }
    }
  }

  :third
}

test "however the matches end, the front page has the season that a plain model gives" (
  matches: List<Booked>,
) {
  // Few drawn seasons are wholly finished, so this also tries them without their unfinished
  // matches.
  for booked in [
    copy matches,
    matches.filter(it => it.ending is :played | :walkover | :called_off),
  ] {
    db = saved(booked)
    for week in 0..=8 {
      expect chosen(db, none, monday_of(week)) == "{Int(modeled(booked, week))}"
    }
  }
}

// ## Scoring

const too_late = "A sheet has been signed, so this season's scoring can't change."

test "the secretary can change a season's scoring until a sheet is signed" with test_tabs {
  play(() => {
    (winter, mull, secretary) = (add_season("Winter"), add_team("Mull"), signed_in("secretary"))
    id = add_match(winter, mull.id, add_team("Skye").id, march(1))
    mull.hand_in(id, [500])
    expect mull.captain.send(Server.seasons.set_scoring(winter, Edit.of(:level, :handicap))) fails e
      and e.kind is :forbidden

    tab = secretary.open_tab("/matches")
    tab.click("Seasons")
    tab.click("Change scoring")
    expect tab.value("Scoring") == "level"
    tab.type("Scoring", "Handicap")
    tab.click("Save")
    expect newest_notice() == "Winter is now a handicap season."

    tab.click("Seasons")
    tab.click("Change scoring")
    tab.type("Scoring", "Level")
    mull.sign(id)
    wait(20s)
    tab.click("Save")
    expect tab.is_visible(too_late)

    secretary.send(Server.rulings.call_off(terms_of(id), "Storm"))
    expect secretary.send(Server.seasons.set_scoring(winter, Edit.of(:handicap, :level))) fails e
      and e.message == too_late
    _ = secretary.send(Server.seasons.rename(winter, Edit.of("Winter", "Yule")))
    expect public_page(id).season == Season { id: winter, name: "Yule", scoring: :handicap }
  })
}

test "saving the scoring that a season already has posts nothing" {
  play(() => {
    (winter, secretary) = (add_season("Winter", scoring: :handicap), signed_in("secretary"))
    _ = secretary.send(Server.seasons.set_scoring(winter, Edit.of(:handicap, :handicap)))
    expect anonymous().send(Server.notices.list(none)).notices.is_empty()
    _ = secretary.send(Server.seasons.set_scoring(winter, Edit.of(:handicap, :level)))
    expect newest_notice() == "Winter is now a level season."
  })
}

test "a change of scoring that races a signature is saved before it, or not at all" {
  play(() => {
    (id, mull, _) = mull_against_skye()
    mull.hand_in(id, [500])
    changing = Server.seasons.set_scoring(public_page(id).season.id, Edit.of(:level, :handicap))
    racers = [mull.witness.new_call(mull.signing(id)), signed_in("secretary").new_call(changing)]
    simulate(only: [], () => {
      replies = tasks.map_index(2, i => racers[i].send())
      expect replies[0].status() == 200
      expect replies[1].status() == 200 or replies[1].contains(too_late)
      expect (public_page(id).season.scoring is :handicap) == (replies[1].status() == 200)
    })
  })
}

test "a new season is level unless handicap is chosen, and then its screens say so" with test_tabs {
  is_handicap = each(true, false)
  play(() => {
    tab = signed_in("secretary").open_tab("/matches")
    tab.click("Start a season")
    tab.type("Season name", "Winter")
    if is_handicap { tab.type("Scoring", "Handicap") }
    tab.click("Start season")
    winter = anonymous().send(Server.seasons.list(none)).shown else never
    id = add_match(winter.id, add_team("Mull").id, add_team("Skye").id, march(1))
    for address in [Text("/"), "/matches", "/matches/{id}"] {
      notes = open_tab(address).texts(css(".handicap-note strong"))
      expect notes.join("") == if is_handicap { "Handicap season." } else { "" }
    }
  })
}
