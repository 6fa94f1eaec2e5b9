import test_tabs { css, open_tab }
import server/scenarios { anonymous, move_clock }
import ./account { joined, signed_in }
import ./fixtures { add_match, march }
import ./league { shoot_two_weeks }
import ./main { play }
import ./matches { terms_of }
import ./notices { newest_notice }
import ./rulings
import ./seasons { add_season }
import ./teams { add_team }

with scenarios

pub fn add_club(name: Name) -> Text {
  signed_in("secretary").send(Server.clubs.add(ClubDetails { name, island: name, color: :blue }))
}

test "the secretary adds clubs, and a visitor sees them in order" with test_tabs {
  play(() => {
    visitor = open_tab("/clubs", browser: "visitor")
    expect visitor.is_visible("The secretary hasn't added any clubs yet.")
    _ = add_club("Yell")
    tab = signed_in("secretary").open_tab("/clubs")
    tab.click("Add a club")
    tab.type("Club name", "YELL ")
    tab.type("Island", "Barra")
    tab.click("Save club")
    expect tab.is_visible("There's already a club with that name.")
    tab.type("Club name", "Barra Bowmen")
    tab.click("Save club")
    expect tab.texts(css("h1")) == ["Barra Bowmen"]
    visitor.reload()
    expect visitor.texts(css(".club-card h2")) == ["Barra Bowmen", "Yell"]
    expect not visitor.is_visible("Add a club")
  })
}

test "clubs are in alphabetical order, whatever their accents" {
  play(() => {
    for name in ["Yell", "Èirisgeigh", "Barra", "Åland"] { _ = add_club(name) }
    expect anonymous().send(Server.clubs.list()).map(it => copy it.name)
      == ["Åland", "Barra", "Èirisgeigh", "Yell"]
  })
}

test "nobody else can add a club" {
  play(() => {
    adding = Server.clubs.add(ClubDetails { name: "Yell", island: "Yell", color: :red })
    expect joined("ann").send(adding) fails e and e.kind is :forbidden
  })
}

test "the secretary renames a club, and that's posted" with test_tabs {
  play(() => {
    tab = signed_in("secretary").open_tab("/clubs/{add_club("Yell")}")
    tab.click("Edit details")
    tab.type("Club name", "Yell Archers")
    tab.click("Save club")
    expect tab.texts(css("h1")) == ["Yell Archers"]
    expect newest_notice() == "Yell is now called Yell Archers."
  })
}

test "a member finds their club, whose page has its own matches" with test_tabs {
  play(() => {
    (_, mull) = shoot_two_weeks()
    tab = mull.witness.open_tab("/clubs")
    expect tab.texts(css(".club-card:has(.badge) h2")) == ["Mull"]
    tab.click("Yell")
    expect tab.texts(css(".match-line .name")) == ["Unst", "Yell", "Mull", "Yell"]
    expect tab.texts(css(".outcome")) == ["2 – 2", "0 – 2"]
    expect not tab.is_visible("Squad") and not tab.is_visible("Ask to join")
  })
}

// ## A club's matches

// Returns each season on the club's page, followed by the clubs in its matches.
fn matches_shown(club_id: Str) -> Text {
  tab = open_tab("/clubs/{club_id}")
  shown = tab.texts(css("main h3, .match-line .name, main .empty")).join(", ")
  tab.close()
  shown
}

test "a club's page has its matches, whichever season the front page shows" with test_tabs {
  set_time_limit(2m)
  play(() => {
    [mull, skye, unst, yell] =
      ["Mull", "Skye", "Unst", "Yell"].map(name => add_team(name)) else never
    _ = add_match(add_season("Spring"), mull.id, skye.id, march(1))
    division = add_match(add_season("Division two"), unst.id, yell.id, march(1))
    expect matches_shown(unst.id) == "Division two, Unst, Yell"
    expect open_tab("/").texts(css("h1")) == ["Spring"]

    cup = add_match(add_season("Cup"), unst.id, mull.id, march(15))
    expect matches_shown(unst.id) == "Cup, Unst, Mull, Division two, Unst, Yell"
    for team in [copy unst, copy yell] { team.shoot_and_sign(division, [500]) }
    expect matches_shown(unst.id) == "Cup, Unst, Mull, Division two, Unst, Yell"

    move_clock(14 * 24h)
    for team in [copy unst, copy mull] { team.shoot_and_sign(cup, [500]) }
    expect matches_shown(unst.id) == "Cup, Unst, Mull"
    expect matches_shown(yell.id) == "Division two, Unst, Yell"
    expect matches_shown(mull.id) == "Cup, Unst, Mull, Spring, Mull, Skye"
    expect matches_shown(add_club("Jura")) == "This club has no matches yet."
  })
}

// The seasons are added in this order.
type Season = spring | summer | autumn

type Week = Int where 0 <= it <= 2
type Ending = unsigned | one_signed | played | walkover | called_off
type Pairing = mull_first | mull_second | without_mull
data Booked { season: Season, week: Week, pairing: Pairing, ending: Ending }
type Bookings = List<Booked> where it.size <= 6

table clubs_in(pairing: Pairing) -> (Str, Str) {
  :mull_first   => ("Mull", "Skye")
  :mull_second  => ("Yell", "Mull")
  :without_mull => ("Skye", "Yell")
}

// Sets the matches and ends them, and returns Mull's id and those that could be set. Any two of
// them share a club, so a week is only free again if its match was called off.
fn play_out(drawn: [Booked]) -> (Text, List<Booked>) {
  teams = Map.of(["Mull", "Skye", "Yell"], name => (Text(name), add_team(name)))
  season_ids = Season.all.map(it => add_season(it.name))
  var booked = List<Booked>(), ids = List<Text>()
  for it in drawn {
    if booked.any(other => other.week == it.week and other.ending is not :called_off) { continue }
    (first, second) = clubs_in(it.pairing)
    id = add_match(
      season_ids[Int(it.season)],
      teams[first].id,
      teams[second].id,
      march(1 + 7 * it.week),
    )
    if it.ending is :called_off {
      signed_in("secretary").send(Server.rulings.call_off(terms_of(id), "Storm"))
    }

    booked.push(it)
    ids.push(id)
  }

  move_clock(21 * 24h)
  for i, it in booked {
    (first, second) = clubs_in(it.pairing)
    if it.ending is :one_signed | :played | :walkover { teams[first].shoot_and_sign(ids[i], [500]) }
    if it.ending is :played { teams[second].shoot_and_sign(ids[i], [500]) }
    if it.ending is :walkover {
      signed_in("secretary").send(Server.rulings.give_walkover(terms_of(ids[i]), "No sheet"))
    }
  }

  (teams["Mull"].id, booked)
}

// This is written from NOTES.md. A match brings its season along, unless it's finished and so is a
// later one.
fn modeled(booked: [Booked]) -> Text {
  own = booked.filter(it => it.pairing is not :without_mull)
  finished = own.filter(it => it.ending is :played | :walkover | :called_off)
  current = own.filter(it => not finished.has(it) or finished.all(other => other.week <= it.week))
  var shown = List<Text>()
  for season in reverse Season.all {
    if not current.any(it => it.season == season) { continue }
    shown.push(season.name)
    for it in own.filter(it => it.season == season).sorted_by(it => it.week) {
      (first, second) = clubs_in(it.pairing)
      shown.push("{first}, {second}")
    }
  }

  if own.is_empty() { "This club has no matches yet." } else { shown.join(", ") }
}

test "however its matches fall and end, a club's page has those that a plain model gives" (
  drawn: Bookings,
) with test_tabs {
  set_time_limit(2m)
  play(() => {
    (mull, booked) = play_out(drawn)
    expect matches_shown(mull) == modeled(booked)
  })
}

test "a club's page has both seasons if its latest finished matches are in one week"
    with test_tabs {
  set_time_limit(2m)
  play(() => {
    (mull, _) = play_out([
      Booked { season: :spring, week: 1, pairing: :mull_first, ending: :called_off },
      Booked { season: :autumn, week: 1, pairing: :mull_second, ending: :played },
      Booked { season: :summer, week: 0, pairing: :mull_first, ending: :walkover },
      Booked { season: :summer, week: 2, pairing: :without_mull, ending: :unsigned },
    ])

    expect matches_shown(mull) == "autumn, Yell, Mull, spring, Mull, Skye"
  })
}
