import test_tabs { css, open_tab }
import server/scenarios { anonymous, move_clock }
import ./account { signed_in }
import ./clubs { add_club }
import ./fixtures { add_match, march }
import ./league { rows_in }
import ./main { play }
import ./matches { public_page, terms_of }
import ./moving
import ./notices { newest_notice }
import ./seasons { add_season }
import ./sheets
import ./signing
import ./teams { Team, mull_against_skye, sheet_seen_by }

with scenarios

test "a walkover needs a signed sheet and a week that's over, and opens nothing" {
  play(() => {
    ((id, mull, skye), secretary) = (mull_against_skye(), signed_in("secretary"))
    mull.hand_in(id, [500])
    move_clock(each(0h, 168h))
    if public_page(id).summary.stage is :shooting { skye.shoot_and_sign(id, [400]) }
    expect secretary.send(Server.rulings.give_walkover(terms_of(id), "No sheet")) fails e
      and e.message.starts_with("A walkover goes to a club that has signed")

    if not public_page(id).summary.second.is_signed { skye.shoot_and_sign(id, [400]) }
    move_clock(168h)
    secretary.send(Server.rulings.give_walkover(terms_of(id), "No sheet"))
    expect newest_notice() == "Mull v Skye was awarded to Skye: No sheet"
    expect public_page(id).opened is none and public_page(id).summary.second.points is none
  })
}

test "a walkover can be given as soon as the week is over, in the league's time zone" {
  // The scene starts just after 09:00 UTC on Monday. One zone is far ahead of it, and one behind.
  (zone, to_midnight) = each(("TZ=LINT-14", 145h), ("TZ=HST10", 169h))
  play(settings: [zone], () => {
    ((id, _, skye), secretary) = (mull_against_skye(), signed_in("secretary"))
    move_clock(24h)
    skye.shoot_and_sign(id, [400])
    move_clock(to_midnight - 24h - 5m)
    ruling = Server.rulings.give_walkover(terms_of(id), "No sheet")
    expect secretary.send(ruling) fails e and e.kind is :invalid
    move_clock(5m)
    secretary.send(ruling)
  })
}

test "nothing happens in a match that's been ruled on, until it's reopened" {
  play(() => {
    ((id, mull, skye), secretary) = (mull_against_skye(), signed_in("secretary"))
    mull.hand_in(id, [500])
    signing = mull.signing(id)
    saving = Server.sheets.save(id, skye.id, skye.entering(id, [400]), true)
    secretary.send(Server.rulings.call_off(terms_of(id), "Storm"))
    expect newest_notice() == "Mull v Skye was called off: Storm"
    refusal = "The secretary has ruled on this match, so it's closed."
    expect mull.witness.send(signing) fails e and e.message == refusal
    expect skye.captain.send(saving) fails e and e.message == refusal
    expect skye.captain.send(Server.moving.propose(terms_of(id), march(8))) fails e
      and e.message == refusal

    secretary.send(Server.rulings.reopen(terms_of(id)))
    expect newest_notice() == "Mull v Skye was reopened."
    mull.witness.send(signing)
  })
}

test "calling a match off frees its week, and it can't be reopened into a clash" {
  play(() => {
    ((id, mull, skye), secretary) = (mull_against_skye(), signed_in("secretary"))
    secretary.send(Server.rulings.call_off(terms_of(id), "Wrong round"))
    _ = add_match(public_page(id).season.id, skye.id, mull.id, march(1))
    expect secretary.send(Server.rulings.reopen(terms_of(id))) fails e
      and e.message.starts_with("Mull already has a match")
  })
}

test "a result stands, even against a ruling that was begun before it" {
  play(() => {
    ((id, mull, skye), secretary) = (mull_against_skye(), signed_in("secretary"))
    mull.shoot_and_sign(id, [500])
    expect secretary.send(Server.rulings.remove(terms_of(id))) fails e
      and e.message == "A sheet has been signed, so this match can't be removed."
    move_clock(168h)
    stale = terms_of(id)
    skye.shoot_and_sign(id, [600])
    expect secretary.send(Server.rulings.give_walkover(stale, "Late")) fails e
      and e.code == "changed_elsewhere"
    expect secretary.send(Server.rulings.call_off(terms_of(id), "I say so")) fails e
      and e.message == "Both sheets are signed, so the result stands."
  })
}

test "a captain can't rule on a match" {
  play(() => {
    (id, mull, _) = mull_against_skye()
    seen = terms_of(id)
    ruling = each(
      Server.rulings.give_walkover(seen, "We deserve it"),
      Server.rulings.call_off(seen, "We'd lose"),
      Server.rulings.reopen(seen),
      Server.rulings.remove(seen),
    )
    expect mull.captain.send(ruling) fails e and e.kind is :forbidden
  })
}

test "a draw for five clubs rests each once, and clearing it keeps a match that was called off" {
  play(() => {
    (season, secretary) = (add_season("Spring"), signed_in("secretary"))
    club_ids = ["Coll", "Mull", "Skye", "Unst", "Yell"].map(name => add_club(name))
    secretary.send(Server.fixtures.draw(season, club_ids, :portsmouth, march(8), 1))
    expect newest_notice() == "Spring was drawn for 5 clubs, from the week of March 8, 2027."
    drawn = anonymous().send(Server.matches.list(season))
    mondays = [march(8), march(15), march(22), march(29), Date { year: 2027, month: 4, day: 5 }]
    expect drawn.map(it => it.week) == mondays.flat_map(it => List.filled(2, it))
    for id in club_ids {
      own = drawn.filter(it => it.first.club.id == id or it.second.club.id == id)
      expect mondays.count(monday => own.all(it => it.week != monday)) == 1
    }

    kept = drawn[0]
    secretary.send(Server.rulings.call_off(terms_of(kept.id), "Storm"))
    secretary.send(Server.rulings.clear_upcoming(season, Seen.of(drawn[1..].map(it => copy it.id))))
    expect newest_notice() == "Spring was cleared of 9 upcoming matches."
    [left] = anonymous().send(Server.matches.list(season)) else panic("just one should be left")
    expect left.id == kept.id and left.stage is :called_off
    rows = anonymous().send(Server.league.table(season))
    expect rows.map(it => copy it.club.name)
      == [kept.first.club.name, kept.second.club.name].sorted()
    expect rows.all(it => it.position == 1 and it.played == 0)
  })
}

// ## Through the page

test "a walkover is a win with no duels, and a match that's called off isn't counted"
    with test_tabs {
  play(() => {
    (id, _, skye) = mull_against_skye()
    skye.shoot_and_sign(id, [400])
    move_clock(168h)
    tab = signed_in("secretary").open_tab("/matches/{id}")
    tab.click("Oversee")
    tab.click("Give Skye a walkover")
    tab.type("Reason", "No sheet from Mull")
    tab.click("Post ruling")
    expect tab.is_visible("Walkover to Skye")
    expect tab.is_visible("The secretary's ruling: No sheet from Mull")
    table = open_tab("/", browser: "visitor")
    expect rows_in(table, ".league-table")
      == ["1 Skye 2 1 1 0 0 0 0–0 – W", "2 Mull 0 1 0 0 1 1 0–0 – L"]

    tab.click("Oversee")
    tab.click("Reopen it")
    tab.click("Oversee")
    tab.click("Call it off")
    tab.type("Reason", "Storm")
    tab.click("Post ruling")
    expect tab.texts(css(".verdict")) == ["Called off"]
    table.reload()
    expect rows_in(table, ".league-table")
      == ["1 Mull 0 0 0 0 0 0 0–0 –", "1 Skye 0 0 0 0 0 0 0–0 –"]
  })
}

test "the secretary removes a match that was set by mistake" with test_tabs {
  play(() => {
    (id, mull, _) = mull_against_skye()
    mull.hand_in(id, [500])
    tab = signed_in("secretary").open_tab("/matches/{id}")
    tab.click("Oversee")
    tab.click("Remove it")
    tab.click("Remove")
    expect tab.is_visible("The secretary hasn't set any matches yet.")
    expect newest_notice() == "Mull v Skye was removed from the week of March 1, 2027."
    expect anonymous().send(Server.matches.one(id)) fails e and e.kind is :not_found
  })
}

test "clearing a mistaken draw keeps this week's match, and other seasons'" with test_tabs {
  play(() => {
    ((id, mull, skye), secretary) = (mull_against_skye(), signed_in("secretary"))
    season = copy public_page(id).season.id
    first_mistake = add_match(season, mull.id, skye.id, march(8))
    _ = add_match(season, mull.id, skye.id, march(15))
    other_season = add_match(add_season("Summer"), mull.id, skye.id, march(22))
    clearing = Server.rulings.clear_upcoming(season, Seen.of([first_mistake]))
    expect secretary.send(clearing) fails e and e.code == "changed_elsewhere"
    expect mull.captain.send(clearing) fails e and e.kind is :forbidden

    tab = secretary.open_tab("/matches")
    tab.click("Seasons")
    tab.click("Clear upcoming matches")
    tab.click("Remove")
    expect tab.texts(css(".week h2 span")) == ["Mar 1 – Mar 7"]
    expect newest_notice() == "Spring was cleared of 2 upcoming matches."
    expect public_page(other_season).summary.stage is :upcoming
  })
}

// ## In any order

type Club = mull | skye

type Move =
  | hand_in(Club, u8)
  | hand_in_and_sign(Club, u8)
  | sign(Club)
  | send_back(Club)
  | propose(Club)
  | accept(Club)
  | give_walkover
  | call_off
  | reopen
  | wait_a_week

// Returns the status of the reply, or none if there's no reply to judge.
fn attempt(move: Move, id: Str, teams: [Team]) -> Int? {
  (terms, office) = (terms_of(id), signed_in("secretary"))
  reply = match move {
    :hand_in(club, score) | :hand_in_and_sign(club, score) => {
      team = teams[Int(club)]
      _ = try sheet_seen_by(team.captain, id).editor
      team.hand_in(id, [Int(score)])
      return if move is :hand_in(_, _) { none } else { attempt(:sign(club), id, teams) }
    }
    :sign(club) | :send_back(club) => {
      witness = teams[Int(club)].witness
      seen = Seen.of(try sheet_seen_by(witness, id).paper)
      if move is :sign(_) {
        witness.post_call(Server.signing.sign(seen))
      } else {
        witness.post_call(Server.signing.send_back(seen, "Check it"))
      }
    }
    :propose(club) => {
      next_week = try terms.value.week.plus_days(7)
      teams[Int(club)].captain.post_call(Server.moving.propose(terms, next_week))
    }
    :accept(club) => teams[Int(club)].captain.post_call(Server.moving.accept(terms))
    :give_walkover => office.post_call(Server.rulings.give_walkover(terms, "Late"))
    :call_off => office.post_call(Server.rulings.call_off(terms, "Storm"))
    :reopen => office.post_call(Server.rulings.reopen(terms))
    :wait_a_week => return none
  }

  reply.status()
}

test "whatever is tried, in any order, a match is sealed until it opens on what was signed" (
  moves: [Move; 12],
) {
  set_time_limit(5m)
  play(() => {
    (id, mull, skye) = mull_against_skye()
    teams = [mull, skye]
    var signed: List<Int?> = [none, none]
    var weeks_passed = 0
    for move in moves {
      // After thirty days, everyone would be signed out.
      if move is :wait_a_week and weeks_passed < 4 {
        move_clock(168h)
        weeks_passed += 1
      }

      expect (attempt(move, id, teams) else 200) < 500
      for i, team in teams {
        own = sheet_seen_by(team.witness, id)
        score = if own.signed is none { none } else { own.paper.map(it => Int(it.cards[0].score)) }
        expect signed[i] is none or signed[i] == score
        signed[i] = score
      }

      page = public_page(id)
      shown = page.opened.map(
        it => it.comparison.duels.map(duel => (Int(duel.first.score), Int(duel.second.score)))
      )
      if signed[0] is some(first) and signed[1] is some(second) {
        expect shown == [(first, second)] and page.terms.ruling is none
      } else {
        expect shown is none
      }
    }
  })
}
