import calls { Edit }
import tasks
import test_tabs { css }
import time { Date }
import server/scenarios { move_clock, start }
import ../share/rounds
import ./account { signed_in }
import ./duels { described }
import ./fixtures { add_match, add_season, march }
import ./main { play }
import ./matches { public_page, terms_of }
import ./moving
import ./rulings
import ./sheets { Newcomer, Team, add_team, paper_seen_by, sheet_seen_by }
import ./signing
import ./squads

with scenarios

// Two clubs, and the season that their next match is put in.
pub data Rivals { mull: Team, skye: Team, season: Text, monday: Date }

pub fn rivals(scoring: state.Scoring = :handicap) -> Rivals {
  Rivals {
    mull: add_team("Mull"),
    skye: add_team("Skye"),
    season: add_season("Spring", scoring),
    monday: march(1),
  }
}

// They sign in again, since a session doesn't last for six weeks.
pub fn Rivals.next_week(edit self, after: Duration = 168h) {
  move_clock(after)
  @monday = @monday.plus_days(7) else never
  @mull = Team { ..@mull, captain: signed_in("mull-captain"), witness: signed_in("mull-witness") }
  @skye = Team { ..@skye, captain: signed_in("skye-captain"), witness: signed_in("skye-witness") }
}

pub fn Rivals.add_match(self, round: rounds.Round = :portsmouth) -> Text {
  signed_in("secretary").send(Server.fixtures.add(@season, @mull.id, @skye.id, round, @monday))
}

// Adds a match in this week, and opens it.
pub fn Rivals.meet(
  self,
  mull: Str,
  skye: Str,
  round: rounds.Round = :portsmouth,
) -> ignorable Text {
  id = @add_match(round)
  sign(@mull, id, mull)
  sign(@skye, id, skye)
  id
}

pub fn sign(team: Team, match_id: Str, sheet: Str) {
  hand_in(team, match_id, sheet)
  team.witness.send(Server.signing.sign(paper_seen_by(team.witness, match_id)))
}

// Hands in a sheet such as "Ann 440, Bo 400". Anyone who isn't in the squad joins it.
fn hand_in(team: Team, match_id: Str, sheet: Str) {
  shown = sheet_seen_by(team.captain, match_id).editor else panic("they can't edit it")
  team.hand_in_edited(match_id, it => {
    it.shot_on = shown.days.first()
    for row, line in sheet.split_text(", ").list() {
      (name, some(digits)) = line.cut(' ') else never
      score = Score(digits.to_int() else never)
      if shown.archers.find_where(archer => archer.name == name) is some(i) {
        it.lines[i].score = score
      } else {
        it.newcomers.push(Newcomer { row, name, score })
      }
    }
  })
}

pub fn archer_id(team: Team, name: Str) -> Text {
  squad = team.captain.send(Server.squads.list(team.id))
  (squad.first_where(it => it.name == name) else panic("they aren't in the squad")).id
}

pub fn par_on_form(team: Team, match_id: Str, name: Str) -> Score? {
  pars = sheet_seen_by(team.captain, match_id).pars else panic("the form has no pars")
  pars.get(archer_id(team, name))
}

expect par_of([]) is none and par_of([0]) == 0 and par_of([400, 460]) == 460
expect par_of([1, 5, 2, 4, 3, 600, 600]) == 3

type Twist = plain | level_season | reserve | renamed

test "a par is the middle one of the last five scores, wherever they were shot" {
  set_time_limit(2m)
  twist = each(Twist.all)
  play(() => {
    var league = rivals(), name = "Ann", found = List<Score?>()
    (handicap, level) = (copy league.season, add_season("Winter"))
    for week, score in [590, 500, 0, 520, 510, 480, 1] {
      if twist is :renamed and week == 3 {
        ann = archer_id(league.mull, "Ann")
        renaming = Server.squads.rename(league.mull.id, ann, Edit.of("Ann", "Anna"))
        name = league.mull.captain.send(renaming)
      }

      // A club has one match in a week, so the one that's only there for its pars is removed.
      league.season = handicap
      if week > 0 {
        id = league.add_match()
        found.push(par_on_form(league.mull, id, name))
        signed_in("secretary").send(Server.rulings.remove(terms_of(id)))
      }

      if twist is :level_season { league.season = level }
      league.meet("{name} {score}{if twist is :reserve { ", Bo 600" } else { "" }}", "Dee 500")
      league.next_week()
    }

    expect found == [590, 590, 500, 520, 510, 500]
  })
}

test "the captain's form has each archer's par for its round, in a handicap season alone"
    with test_tabs {
  scoring = each(state.Scoring.all)
  play(() => {
    var league = rivals(scoring)
    league.meet("Ann 430, Bo 0", "Dee 500")
    league.next_week()
    league.meet("Ann 550, Cal 550", "Dee 500", round: :wa_18)
    league.next_week()
    tab = league.mull.captain.open_tab("/matches/{league.add_match()}")
    tab.click("Add an archer")
    expect tab.texts(css(".score-lines .name"))[..3] == ["Ann", "Bo", "Cal"]
    expect tab.texts(css(".score-lines .par")) == match scoring {
      :handicap => [Text("Par 430"), "Par 0"] + List.filled(7, Text("No par yet"))
      :level => []
    }

    tab.type("Ann", "440")
    expect tab.is_visible("1 score entered")
  })
}

// ## In a result

pub fn duels_of(match_id: Str) -> List<Text> {
  described((public_page(match_id).opened else panic("it hasn't opened")).comparison)
}

// Ann shoots 400, and then 460 in a match that Skye has yet to sign, which this returns. It's then
// just after 09:00 on Monday, March 8.
fn skye_is_late(edit league: Rivals) -> Text {
  league.meet("Ann 400", "Dee 480")
  league.next_week()
  late = league.add_match()
  sign(league.mull, late, "Ann 460")
  late
}

type Opening = on_sunday | on_monday | afterward

test "a score counts if its match opened before the week began, and no time zone changes a result" {
  set_time_limit(2m)
  opening = each(Opening.all)
  (zone, to_monday) = each(("TZ=UTC0", 159h), ("TZ=NZDT-13", 146h), ("TZ=EST5", 164h))
  play(settings: [zone], () => {
    var league = rivals()
    late = skye_is_late(edit league)
    move_clock(if opening is :on_sunday { to_monday - 30m } else { to_monday + 30m })
    if opening is not :afterward { sign(league.skye, late, "Dee 480") }
    league.next_week(after: 1h)
    id = league.meet("Ann 450", "Dee 500")
    if opening is :afterward { sign(league.skye, late, "Dee 480") }
    expect duels_of(id)
      == [if opening is :on_sunday { "Ann +20 0–2 Dee +0" } else { "Ann +80 2–0 Dee +0" }]

    page = public_page(id)
    for other in ["TZ=PKT-5", "TZ=EST5", "TZ=LINT-14", "TZ=HST10"] {
      start([other])
      expect public_page(id) == page
    }
  })
}

test "a match that moves has the pars of its new week" {
  play(() => {
    var league = rivals()
    late = skye_is_late(edit league)
    league.next_week()
    sign(league.skye, late, "Dee 480")
    id = league.add_match()
    expect par_on_form(league.mull, id, "Ann") == 400
    signed_in("secretary").send(Server.moving.set_week(terms_of(id), march(22)))
    league.next_week()
    expect par_on_form(league.mull, id, "Ann") == 460
    sign(league.mull, id, "Ann 450")
    sign(league.skye, id, "Dee 500")
    expect duels_of(id) == ["Ann +20 0–2 Dee +0"]
  })
}

test "a clock that's put back changes no result, and no match counts toward its own pars" {
  play(() => {
    var league = rivals()
    late = skye_is_late(edit league)
    hand_in(league.skye, late, "Dee 480")
    league.next_week()
    id = league.add_match()
    hand_in(league.mull, id, "Ann 450")
    hand_in(league.skye, id, "Dee 500")
    move_clock(-24h)
    for (team, signed) in [
      (copy league.mull, copy id),
      (copy league.skye, copy id),
      (copy league.skye, late),
    ] {
      team.witness.send(Server.signing.sign(paper_seen_by(team.witness, signed)))
    }

    expect duels_of(id) == ["Ann +80 2–0 Dee +0"]
  })
}

test "two witnesses who sign at the same moment open a handicap match with its pars" {
  play(() => {
    var league = rivals()
    league.meet("Ann 400", "Dee 480")
    league.next_week()
    id = league.add_match()
    hand_in(league.mull, id, "Ann 450")
    hand_in(league.skye, id, "Dee 500")
    racers = [league.mull.witness, league.skye.witness].map(witness => {
      witness.new_call(Server.signing.sign(paper_seen_by(witness, id)))
    })

    simulate(only: [], () => {
      expect tasks.map_index(2, i => racers[i].send().status()) == [200, 200]
      expect duels_of(id) == ["Ann +80 2–0 Dee +0"]
    })
  })
}
