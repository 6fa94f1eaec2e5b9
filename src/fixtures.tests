import test_tabs { css }
import server/scenarios { anonymous, move_clock }
import ./account { signed_in }
import ./clubs { add_club }
import ./main { play }
import ./matches
import ./posts { appointed }
import ./seasons { add_season }

with scenarios

// Scenes start on Monday, March 1.
pub fn march(day: Int) -> Date { Date.of(2027, 3, day) else panic("March has no such day") }

pub fn add_match(season: Str, first: Str, second: Str, day: Date) -> Text {
  signed_in("secretary").send(Server.fixtures.add(season, first, second, :portsmouth, day))
}

test "a match takes the week of the day that's chosen, and they're listed earliest first" {
  play(() => {
    (season, mull, skye) = (add_season("Spring"), add_club("Mull"), add_club("Skye"))
    for day in [14, 7] { _ = add_match(season, mull, skye, march(day)) }
    expect anonymous().send(Server.matches.list(none)).map(it => (it.week, it.stage))
      == [(march(1), :shooting), (march(8), :upcoming)]
  })
}

test "a week ends at midnight on Sunday, in the league's time zone" {
  // In this zone, the scene starts just after 22:00 on Monday.
  play(settings: ["TZ=NZDT-13"], () => {
    _ = add_match(add_season("Spring"), add_club("Mull"), add_club("Skye"), march(1))
    move_clock(145h)
    expect anonymous().send(Server.matches.list(none))[0].stage is :shooting
    move_clock(1h)
    expect anonymous().send(Server.matches.list(none))[0].stage is :overdue
  })
}

test "a match that can't be shot is refused, with the reason" {
  play(() => {
    (season, mull, skye) = (add_season("Spring"), add_club("Mull"), add_club("Skye"))
    _ = add_match(season, mull, skye, march(8))
    expect add_match(season, add_club("Yell"), mull, march(10)) fails e
      and e.message == "Mull already has a match in the week of March 8, 2027."
    expect add_match(season, mull, mull, march(1)) fails e and e.message.contains("two different")
    expect add_match(season, mull, skye, Date { year: 2027, month: 2, day: 28 }) fails e
      and e.message == "That week is already over."
    expect add_match(season, mull, skye, Date { year: 9999, month: 12, day: 31 }) fails e
      and e.message.contains("three years")
    expect add_match(season, mull, "atlantis", march(1)) fails e and e.kind is :not_found
    expect add_match("never", mull, skye, march(1)) fails e and e.kind is :not_found
  })
}

test "a captain can't add a season or a match" {
  play(() => {
    (season, mull, skye) = (add_season("Spring"), add_club("Mull"), add_club("Skye"))
    ann = appointed("ann", mull, :captain)
    expect ann.send(Server.seasons.add("Summer")) fails e and e.kind is :forbidden
    expect ann.send(Server.fixtures.add(season, mull, skye, :bray, march(1))) fails e
      and e.kind is :forbidden
  })
}

test "a draw that clashes with another match adds nothing" {
  play(() => {
    (season, secretary) = (add_season("Spring"), signed_in("secretary"))
    ids = ["Mull", "Skye", "Yell", "Unst"].map(name => add_club(name))
    _ = add_match(season, ids[0], ids[1], march(15))
    expect secretary.send(Server.fixtures.draw(season, ids, :bray, march(1), 1)) fails e
      and e.message.contains("already has a match in the week of March 15")
    expect secretary.send(
      Server.fixtures.draw(season, [ids[0], ids[0]], :bray, march(1), 1)
    ) fails e and e.message == "Choose at least two clubs."
    expect anonymous().send(Server.matches.list(none)).size == 1
  })
}

// ## Through the page

test "the secretary starts a season, adds a match to it, and starts another" with test_tabs {
  play(() => {
    _ = (add_club("Mull"), add_club("Skye"))
    tab = signed_in("secretary").open_tab("/matches")
    tab.click("Start a season")
    tab.type("Season name", "Wnter")
    tab.click("Start season")
    tab.click("Seasons")
    tab.click("Rename Wnter")
    tab.type("Season name", "Winter")
    tab.click("Rename")

    tab.click("Add a match")
    tab.type("Club", "Skye")
    tab.type("Against", "Mull")
    tab.type("Round", "Bray I: 30 arrows at 20 yards")
    tab.type("Week", "2027-03-31")
    tab.click("Add match")
    expect tab.has_text(css(".week h2"), "Mar 29 – Apr 4")
    expect tab.texts(css(".match-line .name")) == ["Skye", "Mull"]
    expect tab.is_visible("Bray I") and tab.is_visible("Upcoming")

    tab.click("Seasons")
    tab.click("Start a new season")
    tab.type("Season name", "Spring")
    tab.click("Start season")
    expect tab.is_visible("The secretary hasn't set any matches yet.")
    tab.type("Season", "Winter")
    expect tab.count(css(".match-line")) == 1
  })
}

test "the secretary draws three of four clubs, to meet every other week" with test_tabs {
  play(() => {
    _ = (add_season("Spring"), ["Mull", "Skye", "Yell", "Unst"].map(name => add_club(name)))
    tab = signed_in("secretary").open_tab("/matches")
    tab.click("Draw fixtures")
    tab.click("Skye")
    tab.type("First week", "2027-03-10")
    tab.type("How often", "Every 2 weeks")
    tab.click("Make the draw")
    expect tab.texts(css(".week h2 span"))
      == ["Mar 8 – Mar 14", "Mar 22 – Mar 28", "Apr 5 – Apr 11"]
    expect tab.texts(css(".match-line .name")).sorted()
      == ["Mull", "Mull", "Unst", "Unst", "Yell", "Yell"]
  })
}
