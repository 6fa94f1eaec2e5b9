import test_tabs { css }
import server/scenarios { anonymous, becomes_true, move_clock }
import ./account { signed_in }
import ./fixtures { add_match, march }
import ./league { rows_in, shoot_two_weeks }
import ./main { play }
import ./matches { public_page }
import ./notices { newest_notice }
import ./seasons { add_season }
import ./teams { add_team, mull_against_skye }

with scenarios

test "adjustments add up, move a club in the table, and are listed with their reasons"
    with test_tabs {
  play(() => {
    (season, mull) = shoot_two_weeks()
    signed_in("secretary").send(Server.adjustments.add(season, mull.id, 1, "Fair play"))
    tab = signed_in("secretary").open_tab("/")
    tab.click("Adjust points")
    tab.type("Which club", "Mull")
    tab.type("Points to add", "0")
    tab.type("Reason", "Wrong distance")
    tab.click("Post adjustment")
    expect tab.is_visible("Enter a number from -20 to 20, other than 0.")
    tab.type("Points to add", "-4")
    tab.click("Post adjustment")
    expect rows_in(tab, ".league-table")[3] == "4 Mull -1* 2 1 0 1 0 5–3 62.5% W L"
    expect tab.texts(css(".adjustments li"))
      == ["* Mull +1: Fair play", "* Mull −4: Wrong distance"]
    expect newest_notice() == "Mull lost 4 points in Spring: Wrong distance"
    expect not mull.captain.open_tab("/").is_visible("Adjust points")
  })
}

test "adjustments can add up to more than 20 points, though no single one can" with test_tabs {
  play(() => {
    ((id, mull, _), secretary) = (mull_against_skye(), signed_in("secretary"))
    season = copy public_page(id).season.id
    secretary.send(Server.adjustments.add(season, mull.id, 1, "Fair play"))
    expect newest_notice() == "Mull was given 1 point in Spring: Fair play"
    secretary.send(Server.adjustments.add(season, mull.id, 20, "Fair play"))
    expect newest_notice() == "Mull was given 20 points in Spring: Fair play"

    tab = secretary.open_tab("/")
    tab.click("Adjust points")
    tab.type("Which club", "Mull")
    tab.type("Reason", "Fair play")
    refusal = "Enter a number from -20 to 20, other than 0."
    points = each(21, -21)
    tab.type("Points to add", "{points}")
    tab.click("Post adjustment")
    expect tab.is_visible(refusal)

    // The page won't send it, so this goes around the page.
    fields = "\"season_id\":\"{season}\",\"club_id\":\"{mull.id}\",\"reason\":\"Fair play\""
    reply = secretary.post("/_calls/adjustments/add", "\{{fields},\"points\":{points}}")
    expect reply.contains(refusal)
    leader = copy anonymous().send(Server.league.table(season))[0]
    expect leader.club.name == "Mull" and leader.record.points == 21 and leader.played == 0
  })
}

test "only the secretary adjusts points, for a club in that season, and for that season alone" {
  play(() => {
    (mull, skye, secretary) = (add_team("Mull"), add_team("Skye"), signed_in("secretary"))
    (spring, summer) = (add_season("Spring"), add_season("Summer"))
    _ = add_match(spring, mull.id, skye.id, march(1))
    expect mull.captain.send(Server.adjustments.add(spring, mull.id, 2, "Please")) fails e
      and e.kind is :forbidden
    expect secretary.send(Server.adjustments.add(summer, mull.id, 2, "Why not")) fails e
      and e.message == "Mull has no match in Summer."

    secretary.send(Server.adjustments.add(spring, mull.id, 2, "Fair play"))
    _ = add_match(summer, mull.id, skye.id, march(8))
    expect anonymous().send(Server.league.table(summer)).map(it => it.record.points) == [0, 0]
  })
}

test "an adjustment that's being typed isn't carried over when the front page changes season"
    with test_tabs {
  play(() => {
    (_, mull, skye) = mull_against_skye()
    final = add_match(add_season("Cup"), mull.id, skye.id, march(8))
    move_clock(168h)
    mull.shoot_and_sign(final, [500])
    tab = signed_in("secretary").open_tab("/")
    tab.click("Adjust points")
    tab.type("Points to add", "-2")
    skye.shoot_and_sign(final, [400])
    expect becomes_true(15s, () => tab.texts(css("h1")) == ["Spring"])
    expect not tab.is_visible("Post adjustment")
  })
}
