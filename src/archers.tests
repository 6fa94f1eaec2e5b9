import calls { Edit }
import test_tabs { css, open_tab }
import server/scenarios
import server/scenarios { anonymous, move_clock }
import ./account { signed_in }
import ./fixtures { march }
import ./league { rows_in, shoot_two_weeks }
import ./main { play }
import ./matches { public_page, terms_of }
import ./pars { par_on_form }
import ./rulings
import ./seasons { add_season }
import ./squads
import ./teams { Team, archer_id, mull_against_skye, rivals }

with scenarios

test "each archer's duels and average come from opened matches alone" with test_tabs {
  play(() => {
    tab = open_tab("/archers")
    expect tab.is_visible("Archers are listed once one of their matches has opened.")
    _ = shoot_two_weeks()
    tab.reload()
    expect rows_in(tab, ".archers") == [
      "Mull 1 Mull 2 1 0 1 2 90.9% 91.8%",
      "Yell 1 Yell 2 1 0 1 2 85.9% 90.2%",
      "Mull 2 Mull 2 1 0 0 2 85.8% 88.3%",
      "Unst 1 Unst 2 1 0 0 1 83.3% 83.3%",
      "Yell 2 Yell 2 1 0 0 1 68.3% 68.3%",
      "Mull 3 Mull 1 0 1 0 1 85.3% 85.3%",
      "Skye 3 Skye 1 0 1 0 1 85.3% 85.3%",
      "Skye 1 Skye 0 0 0 1 1 86.8% 86.8%",
      "Skye 2 Skye 0 0 0 1 1 86.7% 86.7%",
      "Mull 4 Mull 0 0 0 0 1 80.0% 80.0%",
      "Unst 2 Unst 0 0 0 1 1 66.7% 66.7%",
    ]
  })
}

test "an average weighs each round by its maximum, and a reserve is listed with their own club"
    with test_tabs {
  play(() => {
    (id, mull, skye) = mull_against_skye()
    mull.shoot_and_sign(id, [540])
    skye.shoot_and_sign(id, [300, 150])
    move_clock(168h)
    adding = Server.fixtures.add(public_page(id).season.id, mull.id, skye.id, :bray, march(8))
    bray = signed_in("secretary").send(adding)
    mull.shoot_and_sign(bray, [180])
    skye.shoot_and_sign(bray, [240])
    expect rows_in(open_tab("/archers"), ".archers") == [
      "Mull 1 Mull 2 1 0 1 2 80.0% 90.0%",
      "Skye 1 Skye 2 1 0 1 2 60.0% 80.0%",
      "Skye 2 Skye 0 0 0 0 1 25.0% 25.0%",
    ]
  })
}

// ## An archer's page

test "an archer's page has their scores from every season, and each round's best and par"
    with test_tabs {
  set_time_limit(2m)
  play(() => {
    var league = rivals(scoring: :level)
    for week, score in [590, 500, 0, 520, 510, 480] {
      if week == 4 { league.season = add_season("Summer", :handicap) }
      league.meet("Ann {score}, Bo 1", "Dee 500")
      league.next_week()
    }

    (mull, ann) = (copy league.mull, archer_id(league.mull, "Ann"))
    _ = mull.captain.send(Server.squads.rename(mull.id, ann, Edit.of("Ann", "Anna")))
    latest = league.meet("Anna 550", "Dee 500", round: :wa_18)
    _ = mull.captain.send(Server.squads.rename(mull.id, ann, Edit.of("Anna", "Annie")))
    mull.captain.send(Server.squads.set_retired(mull.id, ann, true))

    tab = open_tab("/archers")
    tab.click("Anna")
    expect tab.texts(css("hgroup > *")) == ["Anna", "Mull"]
    expect tab.texts(css(".rounds dt, .rounds dd"))
      == ["Portsmouth", "Par 500", "Best 590", "WA 18", "Par 550", "Best 550"]

    // In Summer her par is 520 and then 510, and Dee's is 500, so Dee gets 20 and then 10.
    expect rows_in(tab, ".shoots") == [
      "Apr 12 – Apr 18, 2027 Skye WA 18 Used for par 550 2",
      "Apr 5 – Apr 11, 2027 Skye Portsmouth Used for par 480 0",
      "Mar 29 – Apr 4, 2027 Skye Portsmouth Used for par 510 0",
      "Mar 22 – Mar 28, 2027 Skye Portsmouth Used for par 520 2",
      "Mar 15 – Mar 21, 2027 Skye Portsmouth Used for par 0 Also shot",
      "Mar 8 – Mar 14, 2027 Skye Portsmouth Used for par 500 1",
      "Mar 1 – Mar 7, 2027 Skye Portsmouth 590 2",
    ]

    tab.click("Apr 12 – Apr 18, 2027")
    expect tab.address() == "/matches/{latest}"
  })
}

test "a result links to the page of everyone who shot" with test_tabs {
  play(() => {
    league = rivals()
    (first, second) = each(("Ann 500, Bo 400", "Dee 450"), ("Ann 500", "Dee 450, Bo 400"))
    tab = open_tab("/matches/{league.meet(first, second)}")
    for (name, club) in [
      ("Ann", "Mull"),
      ("Dee", "Skye"),
      ("Bo", if first.contains("Bo") { "Mull" } else { "Skye" }),
    ] {
      tab.click(name)
      expect tab.texts(css("hgroup > *")) == [name, club]
      tab.back()
    }
  })
}

fn scores_on_page(team: Team, name: Str) -> List<Score> {
  anonymous().send(Server.archers.one(team.id, archer_id(team, name))).shoots.map(it => it.score)
}

test "a sealed score is in no par and on no page, until its match opens" {
  play(() => {
    var league = rivals()
    league.meet("Ann 400", "Dee 480")
    league.next_week()
    (sealed, secretary) = (league.add_match(), signed_in("secretary"))
    league.mull.shoot_and_sign_by_name(sealed, "Ann 590, Zed 300")
    league.next_week()
    secretary.send(Server.rulings.give_walkover(terms_of(sealed), "No sheet"))
    (mull, next) = (copy league.mull, league.add_match())
    expect ["Ann", "Zed"].map(name => par_on_form(mull, next, name)) == [some(400), none]
    expect scores_on_page(mull, "Ann") == [400]
    for asker in [anonymous(), copy mull.captain] {
      replies = [
        Server.archers.one(mull.id, archer_id(mull, "Zed")),
        Server.archers.one(mull.id, archer_id(mull, "Mull 1")),
        Server.archers.one(mull.id, archer_id(league.skye, "Dee")),
        Server.archers.one(mull.id, "nobody"),
        Server.archers.one("atlantis", "nobody"),
      ].map(call => asker.post_call(call))
      expect replies.all(it => it.status() == 404 and it.bytes() == replies[0].bytes())
    }

    secretary.send(Server.rulings.reopen(terms_of(sealed)))
    move_clock(24h)
    league.skye.shoot_and_sign_by_name(sealed, "Dee 480")
    expect scores_on_page(mull, "Ann") == [590, 400] and scores_on_page(mull, "Zed") == [300]
    expect ["Ann", "Zed"].map(name => par_on_form(mull, next, name)) == [some(400), none]
    league.next_week(after: 144h)
    later = league.add_match()
    expect ["Ann", "Zed"].map(name => par_on_form(mull, later, name)) == [some(590), some(300)]
  })
}
