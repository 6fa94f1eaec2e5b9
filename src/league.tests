import test_tabs { BrowserTab, css, open_tab }
import time { Date }
import server/scenarios { anonymous, move_clock }
import ./account { signed_in }
import ./duels { Score, cards }
import ./fixtures { add_match, march }
import ./main { play }
import ./matches { terms_of }
import ./rulings
import ./seasons { add_season }
import ./state { Adjustment, PointsChange, Ruling, Sheet, Signature }
import ./teams { Team, add_team, signed_in_team }

with scenarios

// Returns the text of each of the table's rows, with a space between cells.
pub fn rows_in(tab: BrowserTab, table: Str) -> List<Text> {
  width = tab.count(css("{table} thead th"))
  tab.texts(css("{table} tbody td")).chunks(width).map(cells => Text(cells.join(" ").trim()))
}

// In the first week Mull beats Skye 5–1, and Unst and Yell draw 2–2. In the second, Yell beats Mull
// 2–0, and only Skye has signed against Unst. Returns the season, and Mull.
pub fn shoot_two_weeks() -> (Text, Team) {
  season = add_season("Spring")
  [mull, skye, unst, yell] = ["Mull", "Skye", "Unst", "Yell"].map(name => add_team(name)) else never
  id = add_match(season, mull.id, skye.id, march(1))
  mull.shoot_and_sign(id, [551, 530, 512, 480])
  skye.shoot_and_sign(id, [521, 520, 512])
  drawn = add_match(season, unst.id, yell.id, march(1))
  unst.shoot_and_sign(drawn, [500, 400])
  yell.shoot_and_sign(drawn, [490, 410])

  move_clock(168h)
  upset = add_match(season, mull.id, yell.id, march(8))
  mull.shoot_and_sign(upset, [540, 500])
  yell.shoot_and_sign(upset, [541])
  skye.shoot_and_sign(add_match(season, skye.id, unst.id, march(8)), [600])
  (season, mull)
}

test "the table counts each opened match, and no sealed one" with test_tabs {
  play(() => {
    _ = shoot_two_weeks()
    tab = open_tab("/")
    expect rows_in(tab, ".league-table") == [
      "1 Yell 3 2 1 1 0 0 4–2 66.7% D W",
      "2 Mull 2 2 1 0 1 0 5–3 62.5% W L",
      "3 Unst 1 1 0 1 0 0 2–2 50.0% D",
      "4 Skye 0 1 0 0 1 0 1–5 16.7% L",
    ]
    expect tab.texts(css("[aria-label='Still to finish'] .name")) == ["Skye", "Unst"]
    expect tab.texts(css(".match-line > :has(.seal) .name")) == ["Skye"]
    expect tab.texts(css("[aria-label='Latest results'] .outcome")) == ["0 – 2", "2 – 2", "5 – 1"]
  })
}

test "each season has its own table, of the clubs that are in it" with test_tabs {
  play(() => {
    tab = open_tab("/")
    expect tab.is_visible("The table will be here once the secretary has set some matches.")
    (_, mull) = shoot_two_weeks()
    _ = add_match(add_season("Summer"), mull.id, add_team("Coll").id, march(22))
    tab.reload()
    expect rows_in(tab, ".league-table").size == 4
    tab.type("Season", "Summer")
    expect rows_in(tab, ".league-table") == ["1 Coll 0 0 0 0 0 0 0–0 –", "1 Mull 0 0 0 0 0 0 0–0 –"]
  })
}

test "a club's form is its last five matches" with test_tabs {
  play(() => {
    (season, mull, skye) = (add_season("Spring"), add_team("Mull"), add_team("Skye"))
    for week, score in [100, 100, 300, 300, 200, 300] {
      // They sign in each week, since a session doesn't last for six.
      (home, away) = (signed_in_team(mull.id, "Mull"), signed_in_team(skye.id, "Skye"))
      id = add_match(season, mull.id, skye.id, march(1).plus_days(7 * week) else never)
      home.shoot_and_sign(id, [score])
      away.shoot_and_sign(id, [200])
      move_clock(168h)
    }

    tab = open_tab("/")
    expect rows_in(tab, ".league-table")[0] == "1 Mull 7 6 3 1 2 0 7–5 58.3% L W W D W"
    expect tab.count(css(".match-line")) == 4 and tab.is_visible("2 more")
  })
}

// Mull beats Skye 4–2, and Skye beats Unst 4–2. In the last match only Unst has signed, and its
// week is over. Returns the season, that match and Mull.
fn mull_has_yet_to_sign() -> (Text, Text, Team) {
  season = add_season("Spring")
  [mull, skye, unst] = ["Mull", "Skye", "Unst"].map(name => add_team(name)) else never
  first = add_match(season, mull.id, skye.id, march(1))
  second = add_match(season, skye.id, unst.id, march(8))
  last = add_match(season, mull.id, unst.id, march(15))
  move_clock(504h)
  for (id, winner, loser) in [(first, copy mull, copy skye), (second, skye, copy unst)] {
    winner.shoot_and_sign(id, [500, 480, 400])
    loser.shoot_and_sign(id, [490, 470, 410])
  }

  unst.shoot_and_sign(last, [500, 480, 400])
  (season, last, mull)
}

// Returns each club's place, name, points and share.
fn places() -> List<Text> {
  anonymous().send(Server.league.table(none)).map(row => {
    "{row.position} {row.club.name} {row.record.points} {row.record.share}"
  })
}

test "a club that signs a bad sheet is placed by its share" {
  play(() => {
    (_, last, mull) = mull_has_yet_to_sign()
    mull.shoot_and_sign(last, [400, 380, 300])
    expect places() == ["1 Unst 2 667", "2 Skye 2 500", "3 Mull 2 333"]
  })
}

test "a club that concedes a walkover is behind the others that have its points" {
  play(() => {
    ((season, last, mull), secretary) = (mull_has_yet_to_sign(), signed_in("secretary"))
    secretary.send(Server.rulings.give_walkover(terms_of(last), "No sheet"))
    expect places() == ["1 Skye 2 500", "2 Unst 2 333", "3 Mull 2 667"]
    if each(true, false) {
      secretary.send(Server.adjustments.add(season, mull.id, 1, "Good sports"))
      expect places() == ["1 Mull 3 667", "2 Skye 2 500", "3 Unst 2 333"]
    } else {
      secretary.send(Server.rulings.reopen(terms_of(last)))
      expect places() == ["1 Mull 2 667", "2 Skye 2 500", "3 Unst 0 333"]
    }
  })
}

test "the table shows walkovers conceded, on a phone too" with test_tabs {
  set_time_limit(2m)
  play(() => {
    (_, last, _) = mull_has_yet_to_sign()
    signed_in("secretary").send(Server.rulings.give_walkover(terms_of(last), "No sheet"))
    tab = open_tab("/")
    tab.resize(1220, 700)
    expect tab.texts(css(".league-table th")) == [
      "#", "Club", "Points", "Played", "Won", "Drawn", "Lost", "Walkovers conceded", "Duel points",
      "Share", "Form",
    ]
    expect tab.texts(css(".league-table td:nth-child(8)")) == ["0", "0", "1"]
    expect tab.has_text(
      css(".table-key"),
      "by points, then by fewer walkovers conceded, and then by",
    )

    for width in [320, 390, 660, 910] {
      tab.resize(width, 700)
      expect tab.texts(css(".league-table td:nth-child(2)"))
        == ["Skye", "Unst", "Mull 1 walkover conceded"]
      share = tab.bounding_box(css(".league-table th", text: "Share"))
      expect share.x + share.width <= F64(width)
    }
  })
}

// ## Against a plain model

type Island = coll | mull | skye | yell
type Season = spring | summer
type Ending = unsigned | first_signed | played | walkover_to_first | walkover_to_second | called_off

// Few different scores make for many ties.
type LowScore = Int where 0 <= it <= 3
type Scores = List<LowScore> where 1 <= it.size <= 4

data Game {
  season: Season,
  first: Island,
  second: Island,
  first_scores: Scores,
  second_scores: Scores,
  ending: Ending,
} where first != second

data Penalty { season: Season, club: Island, points: PointsChange }

fn saved(games: [Game], penalties: [Penalty]) -> State {
  var db = state.empty_state()
  for it in Island.all {
    db.clubs.put(it.name, state.Club { name: it.name, island: it.name, color: :red })
  }

  for i, game in games {
    save_game(edit db, "{i}", march(1).plus_days(7 * i) else never, game)
  }

  for i, it in penalties {
    adjustment = Adjustment { club_id: it.club.name, points: it.points, reason: "Late" }
    db.adjustments.put((it.season.name, i + 1), adjustment)
  }

  db
}

fn save_game(edit db: State, id: Str, week: Date, game: Game) {
  (first, second) = (game.first.name, game.second.name)
  ruling: Ruling? = match game.ending {
    :walkover_to_first => Ruling { walkover_to: first, reason: "Late" }
    :walkover_to_second => Ruling { walkover_to: second, reason: "Late" }
    :called_off => Ruling { walkover_to: none, reason: "Storm" }
    else => none
  }

  season_id = game.season.name
  db.fixtures.put(id, Fixture { season_id, first, second, round: :bray, week, ruling })
  for (club_id, scores, is_signed) in [
    (first, copy game.first_scores, game.ending is not :unsigned | :walkover_to_second),
    (second, copy game.second_scores, game.ending is :played | :walkover_to_second),
  ] {
    shot = cards(scores.map(score => Score(score)))
    sheet = Sheet { shot_on: week, cards: shot, remarks: "", authors: Set(), step: :with_witness }
    db.put_sheet(id, club_id, sheet)
    if is_signed {
      db.add_signature(id, club_id, Signature { witness_id: "", witness: "", at: Moment.epoch() })
    }
  }
}

// This is written from README.md and NOTES.md, and calls none of the league's code.
fn modeled(club: Island, games: [Game], penalties: [Penalty]) -> (Record, List<Finish>) {
  var finishes = List<Finish>(), scored = 0, conceded = 0, walkovers_conceded = 0
  for game in games {
    if club != game.first and club != game.second { continue }
    is_first = club == game.first
    if game.ending is :walkover_to_first | :walkover_to_second {
      is_awarded = is_first == (game.ending is :walkover_to_first)
      finishes.push(if is_awarded { :won } else { :lost })
      if not is_awarded { walkovers_conceded += 1 }
    }

    if game.ending is not :played { continue }
    var ours = (if is_first { game.first_scores } else { game.second_scores }).sorted()
    var theirs = (if is_first { game.second_scores } else { game.first_scores }).sorted()
    var lead = 0
    while ours.pop() is some(our) and theirs.pop() is some(their) {
      edge = (our - their).clamp(-1, 1)
      scored += 1 + edge
      conceded += 1 - edge
      lead += edge
    }

    finishes.push(if lead > 0 { :won } else if lead < 0 { :lost } else { :drawn })
  }

  (won, drawn) = (finishes.count(it => it is :won), finishes.count(it => it is :drawn))
  adjustment = penalties.filter(it => it.club == club).sum(it => Int(it.points))
  share = (F64(1_000 * scored) / F64(max(1, scored + conceded))).round().to_int() else never
  record = Record {
    club_id: club.name,
    won,
    drawn,
    lost: finishes.size - won - drawn,
    walkovers_conceded,
    scored,
    conceded,
    share,
    adjustment,
    points: 2 * won + drawn + adjustment,
  }

  (record, finishes)
}

test "the table agrees with a plain model" (all_games: List<Game>, all_penalties: List<Penalty>) {
  rows = table_of(saved(all_games, all_penalties), "spring")
  games = all_games.filter(it => it.season is :spring)
  penalties = all_penalties.filter(it => it.season is :spring)
  expected = Island.all
    .filter(club => games.any(it => it.first == club or it.second == club))
    .map(club => modeled(club, games, penalties))
    .sorted_by(((it, _)) => (-it.points, it.walkovers_conceded, -it.share))
  expect rows.map(it => copy it.record) == expected.map(it => copy it.0)
  for i, (record, finishes) in expected {
    level = expected.find_where(((it, _)) => {
      (it.points, it.walkovers_conceded, it.share)
        == (record.points, record.walkovers_conceded, record.share)
    })

    expect rows[i].position - 1 == level and rows[i].played == finishes.size
    expect rows[i].form.reversed() == finishes.reversed()[..min(5, finishes.size)]
  }
}

test "conceding a walkover never puts a club higher than signing would have" (
  games: List<Game>,
  penalties: List<Penalty>,
) {
  for i, game in games {
    for (club, walkover) in [
      (game.first, Ending.walkover_to_second),
      (game.second, Ending.walkover_to_first),
    ] {
      [signed, conceded] = [Ending.played, walkover].map(ending => {
        var season = copy games
        season[i].ending = ending
        rows = table_of(saved(season, penalties), game.season.name)
        (rows.first_where(it => it.club.id == club.name) else never).position
      }) else never

      expect conceded >= signed
    }
  }
}
