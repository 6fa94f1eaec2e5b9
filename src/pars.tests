import calls { Edit }
import tasks
import test_tabs { css, open_tab, role }
import time
import zone
import server/scenarios { anonymous, move_clock, start }
import ./account { signed_in }
import ./clubs
import ./duels { described }
import ./fixtures { add_match, march }
import ./league { rows_in }
import ./main { play }
import ./matches { public_page, terms_of }
import ./moving
import ./old_data { play_on_old_data }
import ./rulings
import ./seasons { add_season }
import ./squads
import ./state { Sheet, Signature }
import ./teams { Rivals, Team, archer_id, rivals, sheet_seen_by, signed_in_team }

with scenarios

pub fn par_on_form(team: Team, match_id: Str, name: Str) -> Score? {
  pars = sheet_seen_by(team.captain, match_id).pars else panic("the form has no pars")
  pars.get(archer_id(team, name))
}

expect par_of([]) is none and par_of([0]) == 0 and par_of([400, 460]) == 460
expect par_of([1, 5, 2, 4, 3, 600, 600]) == 3

type Twist = plain | level_season | reserve | renamed

test "a par is the middle one of the last five scores, wherever they were shot" {
  set_time_limit(2m)
  twist = each(Twist.all)
  play(() => {
    var league = rivals(), name = "Ann", found = List<Score?>()
    (handicap, level) = (copy league.season, add_season("Winter"))
    for week, score in [590, 500, 0, 520, 510, 480, 1] {
      if twist is :renamed and week == 3 {
        ann = archer_id(league.mull, "Ann")
        renaming = Server.squads.rename(league.mull.id, ann, Edit.of("Ann", "Anna"))
        name = league.mull.captain.send(renaming)
      }

      // A club has one match in a week, so the one that's only there for its pars is removed.
      league.season = handicap
      if week > 0 {
        id = league.add_match()
        found.push(par_on_form(league.mull, id, name))
        signed_in("secretary").send(Server.rulings.remove(terms_of(id)))
      }

      if twist is :level_season { league.season = level }
      league.meet("{name} {score}{if twist is :reserve { ", Bo 600" } else { "" }}", "Dee 500")
      league.next_week()
    }

    expect found == [590, 590, 500, 520, 510, 500]
  })
}

test "the captain's form has each archer's par for its round, in a handicap season alone"
    with test_tabs {
  scoring = each(state.Scoring.all)
  play(() => {
    var league = rivals(scoring)
    league.meet("Ann 430, Bo 0", "Dee 500")
    league.next_week()
    league.meet("Ann 550, Cal 550", "Dee 500", round: :wa_18)
    league.next_week()
    tab = league.mull.captain.open_tab("/matches/{league.add_match()}")
    tab.click("Add an archer")
    expect tab.texts(css(".score-lines .name"))[..3] == ["Ann", "Bo", "Cal"]
    expect tab.texts(css(".score-lines .par")) == match scoring {
      :handicap => [Text("Par 430"), "Par 0"] + List.filled(7, Text("No par yet"))
      :level => []
    }

    tab.type(role(:field, "Ann"), "440")
    expect tab.is_visible("1 score entered")
  })
}

test "on a phone, a name that wraps stays clear of its par, on the form and in the list"
    with test_tabs {
  set_time_limit(2m)
  play(() => {
    league = rivals()
    league.mull.captain.send(Server.squads.add(league.mull.id, "Catriona MacGillivray Campbell"))
    tab = league.mull.captain.open_tab("/matches/{league.add_match()}")
    tab.resize(360, 800)
    on_form = tab.bounding_boxes(css(".score-lines .name"))
    expect on_form[0].height > 1.5 * on_form[1].height
    (names, pars) = (tab.bounding_boxes(css(".name")), tab.bounding_boxes(css(".par")))
    expect names.size == 6 + 11 and pars.size == names.size
    expect not pars.any(par => names.any(name => name.overlaps(par)))
    expect not tab.overflows_horizontally(css("html"))
  })
}

// ## In a result

pub fn duels_of(match_id: Str) -> List<Text> {
  described((public_page(match_id).opened else panic("it hasn't opened")).comparison)
}

// Ann shoots 400, and then 460 in a match that Skye has yet to sign, which this returns. It's then
// just after 09:00 on Monday, March 8.
fn skye_is_late(edit league: Rivals) -> Text {
  league.meet("Ann 400", "Dee 480")
  league.next_week()
  late = league.add_match()
  league.mull.shoot_and_sign_by_name(late, "Ann 460")
  late
}

type Opening = on_sunday | on_monday | afterward

test "a score counts if its match opened before the week began, and no time zone changes a result" {
  set_time_limit(2m)
  opening = each(Opening.all)
  (zone, to_monday) = each(("TZ=UTC0", 159h), ("TZ=NZDT-13", 146h), ("TZ=EST5", 164h))
  play(settings: [zone], () => {
    var league = rivals()
    late = skye_is_late(edit league)
    move_clock(if opening is :on_sunday { to_monday - 30m } else { to_monday + 30m })
    if opening is not :afterward { league.skye.shoot_and_sign_by_name(late, "Dee 480") }
    league.next_week(after: 1h)
    id = league.meet("Ann 450", "Dee 500")
    if opening is :afterward { league.skye.shoot_and_sign_by_name(late, "Dee 480") }
    expect duels_of(id)
      == [if opening is :on_sunday { "Ann +20 0–2 Dee +0" } else { "Ann +80 2–0 Dee +0" }]

    page = public_page(id)
    for other in ["TZ=PKT-5", "TZ=EST5", "TZ=LINT-14", "TZ=HST10"] {
      start([other])
      expect public_page(id) == page
    }
  })
}

test "a match that moves has the pars of its new week" {
  play(() => {
    var league = rivals()
    late = skye_is_late(edit league)
    league.next_week()
    league.skye.shoot_and_sign_by_name(late, "Dee 480")
    id = league.add_match()
    expect par_on_form(league.mull, id, "Ann") == 400
    signed_in("secretary").send(Server.moving.set_week(terms_of(id), march(22)))
    league.next_week()
    expect par_on_form(league.mull, id, "Ann") == 460
    league.mull.shoot_and_sign_by_name(id, "Ann 450")
    league.skye.shoot_and_sign_by_name(id, "Dee 500")
    expect duels_of(id) == ["Ann +20 0–2 Dee +0"]
  })
}

test "a clock that's put back changes no result, and no match counts toward its own pars" {
  play(() => {
    var league = rivals()
    late = skye_is_late(edit league)
    league.skye.hand_in_by_name(late, "Dee 480")
    league.next_week()
    id = league.add_match()
    league.mull.hand_in_by_name(id, "Ann 450")
    league.skye.hand_in_by_name(id, "Dee 500")
    move_clock(-24h)
    for (team, signed) in [
      (copy league.mull, copy id),
      (copy league.skye, copy id),
      (copy league.skye, late),
    ] {
      team.sign(signed)
    }

    expect duels_of(id) == ["Ann +80 2–0 Dee +0"]
  })
}

test "two witnesses who sign at the same moment open a handicap match with its pars" {
  play(() => {
    var league = rivals()
    league.meet("Ann 400", "Dee 480")
    league.next_week()
    id = league.add_match()
    league.mull.hand_in_by_name(id, "Ann 450")
    league.skye.hand_in_by_name(id, "Dee 500")
    racers = [league.mull, league.skye].map(team => team.witness.new_call(team.signing(id)))
    simulate(only: [], () => {
      expect tasks.map_index(2, i => racers[i].send().status()) == [200, 200]
      expect duels_of(id) == ["Ann +80 2–0 Dee +0"]
    })
  })
}

// The first week is in another season, and each archer's one score in it becomes their par.
fn barebows_against_recurves(scoring: state.Scoring) -> Text {
  var league = rivals(scoring: :level)
  league.meet("Ann 430, Bo 410, Cal 330", "Dee 555, Ed 515, Flo 480, Gus 400")
  league.next_week()
  league.season = add_season("Summer", scoring)
  league.meet("Ann 440, Bo 400, Cal 350", "Dee 560, Ed 520, Flo 500, Gus 470")
}

test "a handicap result shows how each total is made, on a phone too, and the tables follow it"
    with test_tabs {
  set_time_limit(2m)
  play(() => {
    tab = open_tab("/matches/{barebows_against_recurves(:handicap)}")
    for width in [320, 1200] {
      tab.resize(width, 800)
      expect tab.texts(css(".score")) == ["3 – 3"]
      expect tab.texts(css(".duels .name")) == ["Ann", "Dee", "Bo", "Ed", "Cal", "Flo"]
      expect tab.texts(css(".duels .total")) == ["565", "560", "505", "520", "500", "500"]
      expect tab.texts(css(".duels .points")) == ["2–0", "0–2", "1–1"]
      expect tab.texts(css(".first .working")) == [
        "Shot 440 Par 430 Head start 125",
        "Shot 400 Par 410 Head start 105",
        "Shot 350 Par 330 Head start 150",
      ]
      expect tab.texts(css(".second .working"))
        == ["Shot 560 Par 555", "Shot 520 Par 515", "Shot 500 Par 480"]
      expect tab.texts(css(".reserves li > *")) == ["Gus", "Par 400", "470"]
      rightmost = tab.bounding_box(css(".duels li:first-child .second .working"))
      expect rightmost.x + rightmost.width <= F64(width)
    }

    tab.resize(1300, 800)
    tab.visit("/")
    expect rows_in(tab, ".league-table")
      == ["1 Mull 1 1 0 1 0 0 3–3 50.0% D", "1 Skye 1 1 0 1 0 0 3–3 50.0% D"]
    tab.visit("/archers")
    expect rows_in(tab, ".archers").has("Ann Mull 2 1 0 0 1 73.3% 73.3%")
  })
}

test "in a level season the same sheets are compared as shot, and no par is shown" with test_tabs {
  play(() => {
    tab = open_tab("/matches/{barebows_against_recurves(:level)}")
    expect tab.texts(css(".score")) == ["0 – 6"]
    expect tab.texts(css(".duels .total")) == ["440", "560", "400", "520", "350", "500"]
    expect tab.count(css(".working, .par, .handicap-note")) == 0
  })
}

test "pars order clubmates with the same score, and either side can get the head start"
    with test_tabs {
  (dees_par, outcome, cal, dee) = each(
    (560, "2 – 2", "Shot 500 Par 450 Head start 110", "Shot 595 Par 560"),
    (440, "0 – 4", "Shot 500 Par 450", "Shot 595 Par 440 Head start 10"),
  )
  play(() => {
    var league = rivals()
    league.meet("Bo 490, Cal 450", "Dee {dees_par}")
    league.next_week()
    tab = open_tab("/matches/{league.meet("Ann 500, Bo 500, Cal 500", "Dee 595, Ed 510")}")
    expect tab.texts(css(".score")) == [outcome]
    expect tab.texts(css(".duels .name")) == ["Cal", "Dee", "Bo", "Ed"]
    expect tab.texts(css(".duels .total"))[..2]
      == if dees_par == 560 { ["610", "595"] } else { ["500", "605"] }
    expect tab.texts(css(".working > *")).join(" ")
      == "{cal} {dee} Shot 500 Par 490 Shot 510 No par yet"
    expect tab.texts(css(".reserves li > *")) == ["Ann", "No par yet", "500"]
  })
}

// The last build before handicaps saved this data. In the week of March 1, Ann's 512 for
// Mull beat Skye's 500 and 400, in a season called Spring.
test "a season that was saved before handicaps is level, and its scores make pars" with test_tabs {
  play_on_old_data(:before_handicaps, () => {
    expect anonymous().send(Server.seasons.list(none)).shown?.scoring == :level
    tab = open_tab("/")
    expect rows_in(tab, ".league-table")
      == ["1 Mull 2 1 1 0 0 0 2–0 100.0% W", "2 Skye 0 1 0 0 1 0 0–2 0.0% L"]
    tab.click(css(".match-line"))
    expect tab.texts(css(".duels .total, .reserves .total")) == ["512", "500", "400"]
    tab.click("Ann")
    expect rows_in(tab, ".shoots") == ["Mar 1 – Mar 7, 2027 Skye Portsmouth Used for par 512 2"]

    badges = anonymous().send(Server.clubs.list())
    [mull, skye] = badges.map(club => signed_in_team(club.id, club.name)) else never
    id = add_match(add_season("Summer", :handicap), mull.id, skye.id, march(8))
    expect par_on_form(mull, id, "Ann") == 512
    mull.shoot_and_sign(id, [505])
    skye.shoot_and_sign(id, [495])
    expect duels_of(id) == ["Ann +0 0–2 Skye 1 +12"]
  })
}

// ## Against a plain model

type Delay = Int where 0 <= it <= 400
type Archer = Int where 0 <= it <= 2

// Mull's match in one week. Each club signs this many hours after the week began, if at all.
data Week {
  is_bray: Bool,
  is_mull_first: Bool,
  mull_signs: Delay?,
  skye_signs: Delay,
  scores: Map<Archer, Score>,
}

fn fixture_in(number: Int, week: Week) -> Fixture {
  (first, second) = if week.is_mull_first { ("mull", "skye") } else { ("skye", "mull") }
  monday = march(1).plus_days(7 * number) else never
  Fixture {
    season_id: "any",
    first,
    second,
    round: if week.is_bray { :bray } else { :wa_70 },
    week: monday,
  }
}

fn saved(history: [Week]) -> State {
  var db = state.empty_state()
  first_monday = time.parse("2027-03-01T00:00:00Z") else never
  for number, week in history {
    // The ids aren't in the weeks' order.
    (id, fixture) = ("{number % 3}-{number}", fixture_in(number, week))
    db.fixtures.put(id, fixture)
    cards = week.scores.map((archer, score) => Card { archer_id: "{archer}", name: "", score })
    sheet = Sheet { shot_on: fixture.week, cards, remarks: "", authors: Set(), step: :with_witness }
    db.put_sheet(id, "mull", sheet)
    db.put_sheet(id, "skye", Sheet {
      ..sheet,
      cards: [Card { archer_id: "dee", name: "", score: 1 }],
    })

    for (club_id, delay) in [("mull", week.mull_signs), ("skye", some(week.skye_signs))] {
      hours = 168 * number + (delay else continue)
      db.add_signature(id, club_id, Signature {
        witness_id: "",
        witness: "",
        at: first_monday + 1h * hours,
      })
    }
  }

  db
}

// This is written from README.md. It drops the lowest and the highest score in turn.
fn modeled(history: [Week], archer: Archer, number: Int) -> Score? {
  var recent = List<Score>()
  for earlier, week in reverse history {
    opened = 168 * earlier + max(week.mull_signs else continue, week.skye_signs)
    if week.is_bray == history[number].is_bray and opened < 168 * number and recent.size < 5 {
      recent.push(week.scores.get(archer) else continue)
    }
  }

  var drops_lowest = true
  while recent.size > 1 {
    dropped = (if drops_lowest { recent.min() } else { recent.max() }) else never
    _ = recent.remove(recent.find(dropped) else never)
    drops_lowest = not drops_lowest
  }

  recent.first()
}

test "pars agree with a plain model, however late the sheets are signed" (drawn: List<Week>) {
  // Few drawn lists are long enough for a score to drop out of a par.
  history = drawn + drawn.reversed() + drawn
  db = saved(history)
  utc = ServerZone(zone.Zone.new_utc())
  for number, week in history {
    found = of_club(db, "mull", fixture_in(number, week), utc)
    for archer in 0..=2 {
      expect found.get("{archer}") == modeled(history, archer, number)
    }

    expect not found.has("dee")
  }
}
