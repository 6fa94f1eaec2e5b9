import test_tabs { css, open_tab }
import server/scenarios { anonymous, move_clock }
import ./account { joined, signed_in }
import ./fixtures { add_match, add_season, march }
import ./league { shoot_two_weeks }
import ./main { play }
import ./notices { newest_notice }
import ./sheets { add_team }

with scenarios

pub fn add_club(name: Name) -> Text {
  signed_in("secretary").send(Server.clubs.add(ClubDetails { name, island: name, color: :blue }))
}

test "the secretary adds clubs, and a visitor sees them in order" with test_tabs {
  play(() => {
    visitor = open_tab("/clubs", browser: "visitor")
    expect visitor.is_visible("The secretary hasn't added any clubs yet.")
    _ = add_club("Yell")
    tab = signed_in("secretary").open_tab("/clubs")
    tab.click("Add a club")
    tab.type("Club name", "YELL ")
    tab.type("Island", "Barra")
    tab.click("Save club")
    expect tab.is_visible("There's already a club with that name.")
    tab.type("Club name", "Barra Bowmen")
    tab.click("Save club")
    expect tab.texts(css("h1")) == ["Barra Bowmen"]
    visitor.reload()
    expect visitor.texts(css(".club-card h2")) == ["Barra Bowmen", "Yell"]
    expect not visitor.is_visible("Add a club")
  })
}

test "clubs are in alphabetical order, whatever their accents" {
  play(() => {
    for name in ["Yell", "Èirisgeigh", "Barra", "Åland"] { _ = add_club(name) }
    expect anonymous().send(Server.clubs.list()).map(it => copy it.name)
      == ["Åland", "Barra", "Èirisgeigh", "Yell"]
  })
}

test "nobody else can add a club" {
  play(() => {
    adding = Server.clubs.add(ClubDetails { name: "Yell", island: "Yell", color: :red })
    expect joined("ann").send(adding) fails e and e.kind is :forbidden
  })
}

test "the secretary renames a club, and that's posted" with test_tabs {
  play(() => {
    tab = signed_in("secretary").open_tab("/clubs/{add_club("Yell")}")
    tab.click("Edit details")
    tab.type("Club name", "Yell Archers")
    tab.click("Save club")
    expect tab.texts(css("h1")) == ["Yell Archers"]
    expect newest_notice() == "Yell is now called Yell Archers."
  })
}

test "a member finds their club, whose page has its own matches" with test_tabs {
  play(() => {
    (_, mull) = shoot_two_weeks()
    tab = mull.witness.open_tab("/clubs")
    expect tab.texts(css(".club-card:has(.badge) h2")) == ["Mull"]
    tab.click("Yell")
    expect tab.texts(css(".match-line .name")) == ["Unst", "Yell", "Mull", "Yell"]
    expect tab.texts(css(".outcome")) == ["2 – 2", "0 – 2"]
    expect not tab.is_visible("Squad") and not tab.is_visible("Ask to join")
  })
}

// ## A club's matches

// Returns each season on the club's page, followed by the clubs in its matches.
fn matches_shown(club_id: Str) -> Text {
  tab = open_tab("/clubs/{club_id}")
  shown = tab.texts(css("main h3, .match-line .name, main .empty")).join(", ")
  tab.close()
  shown
}

test "a club's page has its matches, whichever season the front page shows" with test_tabs {
  set_time_limit(2m)
  play(() => {
    [mull, skye, unst, yell] =
      ["Mull", "Skye", "Unst", "Yell"].map(name => add_team(name)) else never
    _ = add_match(add_season("Spring"), mull.id, skye.id, march(1))
    division = add_match(add_season("Division two"), unst.id, yell.id, march(1))
    expect matches_shown(unst.id) == "Division two, Unst, Yell"
    expect open_tab("/").texts(css("h1")) == ["Spring"]

    cup = add_match(add_season("Cup"), unst.id, mull.id, march(15))
    expect matches_shown(unst.id) == "Cup, Unst, Mull, Division two, Unst, Yell"
    for team in [copy unst, copy yell] { team.shoot_and_sign(division, [500]) }
    expect matches_shown(unst.id) == "Cup, Unst, Mull, Division two, Unst, Yell"

    move_clock(14 * 24h)
    for team in [copy unst, copy mull] { team.shoot_and_sign(cup, [500]) }
    expect matches_shown(unst.id) == "Cup, Unst, Mull"
    expect matches_shown(yell.id) == "Division two, Unst, Yell"
    expect matches_shown(mull.id) == "Cup, Unst, Mull, Spring, Mull, Skye"
    expect matches_shown(add_club("Jura")) == "This club has no matches yet."
  })
}
