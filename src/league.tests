import test_tabs { BrowserTab, css, open_tab }
import server/scenarios { move_clock }
import ./fixtures { add_match, add_season, march }
import ./account { signed_in }
import ./main { play }
import ./sheets { Team, add_team }

with scenarios

// Returns the text of each of the table's rows, with a space between cells.
pub fn rows_in(tab: BrowserTab, table: Str) -> List<Text> {
  width = tab.count(css("{table} thead th"))
  tab.texts(css("{table} tbody td")).chunks(width).map(cells => Text(cells.join(" ").trim()))
}

// In the first week Mull beats Skye 5–1, and Unst and Yell draw 2–2. In the second, Yell beats Mull
// 2–0, and only Skye has signed against Unst. Returns the season, and Mull.
pub fn shoot_two_weeks() -> (Text, Team) {
  season = add_season("Spring")
  [mull, skye, unst, yell] = ["Mull", "Skye", "Unst", "Yell"].map(name => add_team(name)) else never
  id = add_match(season, mull.id, skye.id, march(1))
  mull.shoot_and_sign(id, [551, 530, 512, 480])
  skye.shoot_and_sign(id, [521, 520, 512])
  drawn = add_match(season, unst.id, yell.id, march(1))
  unst.shoot_and_sign(drawn, [500, 400])
  yell.shoot_and_sign(drawn, [490, 410])

  move_clock(168h)
  upset = add_match(season, mull.id, yell.id, march(8))
  mull.shoot_and_sign(upset, [540, 500])
  yell.shoot_and_sign(upset, [541])
  skye.shoot_and_sign(add_match(season, skye.id, unst.id, march(8)), [600])
  (season, mull)
}

test "the table counts each opened match, and no sealed one" with test_tabs {
  play(() => {
    _ = shoot_two_weeks()
    tab = open_tab("/")
    expect rows_in(tab, ".league-table") == [
      "1 Yell 3 2 1 1 0 4–2 66.7% D W",
      "2 Mull 2 2 1 0 1 5–3 62.5% W L",
      "3 Unst 1 1 0 1 0 2–2 50.0% D",
      "4 Skye 0 1 0 0 1 1–5 16.7% L",
    ]
    expect tab.texts(css("[aria-label='Still to finish'] .name")) == ["Skye", "Unst"]
    expect tab.texts(css(".match-line > :has(.seal) .name")) == ["Skye"]
    expect tab.texts(css("[aria-label='Latest results'] .outcome")) == ["0 – 2", "2 – 2", "5 – 1"]
  })
}

test "each season has its own table, of the clubs that are in it" with test_tabs {
  play(() => {
    tab = open_tab("/")
    expect tab.is_visible("The table will be here once the secretary has set some matches.")
    (_, mull) = shoot_two_weeks()
    _ = add_match(add_season("Summer"), mull.id, add_team("Coll").id, march(22))
    tab.reload()
    expect rows_in(tab, ".league-table").size == 4
    tab.type("Season", "Summer")
    expect rows_in(tab, ".league-table") == ["1 Coll 0 0 0 0 0 0–0 –", "1 Mull 0 0 0 0 0 0–0 –"]
  })
}

test "a club's form is its last five matches" with test_tabs {
  play(() => {
    (season, mull, skye) = (add_season("Spring"), add_team("Mull"), add_team("Skye"))
    for week, score in [100, 100, 300, 300, 200, 300] {
      // They sign in each week, since a session doesn't last for six.
      [home, away] = [(mull, "mull"), (skye, "skye")].map(((team, name)) => {
        Team { ..team, captain: signed_in("{name}-captain"), witness: signed_in("{name}-witness") }
      }) else never

      id = add_match(season, mull.id, skye.id, march(1).plus_days(7 * week) else never)
      home.shoot_and_sign(id, [score])
      away.shoot_and_sign(id, [200])
      move_clock(168h)
    }

    tab = open_tab("/")
    expect rows_in(tab, ".league-table")[0] == "1 Mull 7 6 3 1 2 7–5 58.3% L W W D W"
    expect tab.count(css(".match-line")) == 4 and tab.is_visible("2 more")
  })
}
