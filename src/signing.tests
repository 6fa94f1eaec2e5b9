import calls { Edit }
import tasks
import test_tabs { css, open_tab }
import server/scenarios { becomes_true, checkpoint, kill, move_clock, start, wait }
import ./account { sign_in_by_form, signed_in }
import ./alerts { mail_to }
import ./clubs { add_club }
import ./duels { Card }
import ./fixtures { add_match, march }
import ./main { play }
import ./posts { appointed, holder, let_in }
import ./seasons { add_season }
import ./squads
import ./teams { Team, add_team, mull_against_skye, paper_seen_by, scores_seen_by, sheet_seen_by }

with scenarios

test "nobody can change a signed sheet, even after a restart" {
  play(() => {
    (id, mull, _) = mull_against_skye()
    mull.hand_in(id, [500])
    (correction, seen) = (mull.entering(id, [600]), paper_seen_by(mull.witness, id))
    mull.witness.send(Server.signing.sign(seen))
    kill()
    start([])
    refusal = "This sheet has been signed, so it can't change."
    expect mull.captain.send(Server.sheets.save(id, mull.id, correction, true)) fails e
      and e.message == refusal
    expect mull.witness.send(Server.signing.send_back(seen, "Oops")) fails e
      and e.message == refusal
    expect mull.witness.send(Server.signing.sign(seen)) fails e and e.message == refusal

    archer = copy mull.captain.send(Server.squads.list(mull.id))[0]
    _ = mull.captain.send(Server.squads.rename(mull.id, archer.id, Edit.of(archer.name, "Ringer")))
    own = sheet_seen_by(mull.captain, id)
    expect own.paper == seen.value and own.editor is none
  })
}

test "only the club's own witness signs a sheet or sends it back" {
  play(() => {
    (id, mull, skye) = mull_against_skye()
    mull.hand_in(id, [500])
    (seen, member) =
      (paper_seen_by(mull.witness, id), let_in(mull.captain, "ann", mull.id, :member))
    for other in [copy mull.captain, member, copy skye.witness, signed_in("secretary")] {
      expect other.send(Server.signing.sign(seen)) fails e and e.kind is :forbidden
      expect other.send(Server.signing.send_back(seen, "No")) fails e and e.kind is :forbidden
    }
  })
}

test "a captain who becomes a witness can't sign what they entered" {
  play(() => {
    (id, mull, _) = mull_against_skye()
    mull.hand_in(id, [500])
    successor = Team { ..mull, captain: let_in(mull.captain, "ann", mull.id, :captain) }
    successor.hand_in(id, [500, 400])
    successor.captain.send(
      Server.posts.set(holder(mull.captain, mull.id, "mull-captain"), :witness)
    )
    expect not sheet_seen_by(mull.captain, id).may_sign
    expect mull.captain.send(Server.signing.sign(paper_seen_by(mull.captain, id))) fails e
      and e.message.starts_with("You helped to enter this sheet")
  })
}

test "a witness can't sign a draft, or scores that have changed since they looked" {
  play(() => {
    (id, mull, _) = mull_against_skye()
    mull.hand_in(id, [500])
    signing = mull.signing(id)
    _ = mull.captain.send(Server.sheets.save(id, mull.id, mull.entering(id, [500]), false))
    expect mull.witness.send(signing) fails e and e.message.contains("with the captain")
    mull.hand_in(id, [590])
    expect mull.witness.send(signing) fails e and e.message.contains("changed this sheet")
  })
}

test "a witness can't sign or send back a day, remarks or names that they weren't shown" {
  play(() => {
    (id, mull, _) = mull_against_skye()
    move_clock(24h)
    mull.hand_in(id, [500])
    stale = paper_seen_by(mull.witness, id)
    match each("day", "remarks", "archer", "name") {
      "day" => mull.hand_in_edited(id, it => it.shot_on = march(1))
      "remarks" => mull.hand_in_edited(id, it => it.remarks = "We moved the targets in.")
      "archer" => mull.hand_in_edited(id, it => {
        it.lines[0].score = none
        it.lines[1].score = 500
      })
      else => {
        Card { archer_id, name, .. } = stale.value.cards[0]
        _ = mull.captain.send(Server.squads.rename(mull.id, archer_id, Edit.of(name, "Ringer")))
        mull.hand_in(id, [500])
      }
    }

    for call in [Server.signing.sign(stale), Server.signing.send_back(stale, "No")] {
      expect mull.witness.send(call) fails e and e.message.contains("changed this sheet")
    }

    mull.sign(id)
  })
}

test "of a correction and a signature that race, exactly one wins" {
  play(() => {
    simulate(only: [], () => {
      (id, mull, _) = mull_against_skye()
      mull.hand_in(id, [500])
      racers = [
        mull.witness.new_call(mull.signing(id)),
        mull.captain.new_call(Server.sheets.save(id, mull.id, mull.entering(id, [600]), true)),
      ]
      won = tasks.map_index(2, i => racers[i].send().status() == 200)
      expect won[0] != won[1]
      expect (sheet_seen_by(mull.captain, id).signed is not none) == won[0]
      expect scores_seen_by(mull.captain, id) == if won[0] { [500] } else { [600] }
    })
  })
}

test "a signature is saved once, even if the server crashes or its disk fails" {
  play(() => {
    (id, mull, _) = mull_against_skye()
    mull.hand_in(id, [500])
    signing = mull.signing(id)
    same_call = mull.witness.with_header("idempotency-key", "first-signature")
    _ = simulate(() => same_call.post_call(signing))
    same_call.send(signing)
    expect sheet_seen_by(mull.captain, id).signed?.witness == "mull-witness"
  })
}

// ## Through the page

test "a witness sends a sheet back, and signs it once it's corrected" with test_tabs {
  play(() => {
    (id, mull, _) = mull_against_skye()
    mull.hand_in(id, [590, 400])
    (witness, captain) =
      (mull.witness.open_tab("/matches/{id}"), mull.captain.open_tab("/matches/{id}"))
    expect not witness.is_visible("Make a correction")
    witness.click("Send back")
    witness.type("What needs correcting?", "It was 509")
    witness.click("Send to captain")
    expect not witness.is_visible("Sign as witness")

    expect becomes_true(15s, () => captain.is_visible("The witness sent this back: “It was 509”"))
    captain.type("Mull 1", "509")
    captain.click("Hand to witness")
    expect becomes_true(15s, () => witness.is_visible("Sign as witness"))
    expect witness.texts(css(".paper .total")) == ["509", "400"]
    wait(2s)
    witness.click("Sign as witness")
    witness.click("Sign and seal")
    expect witness.is_visible("Signed by mull-witness on Mar 1, 2027. It can't be changed.")
    expect becomes_true(15s, () => not captain.is_visible("Make a correction"))
  })
}

test "either of two witnesses can sign, and the result names that one even after they've left"
    with test_tabs {
  play(() => {
    (club, skye) = (add_club("Mull"), add_team("Skye"))
    captain = appointed("Cal", club, :captain)
    [wyn, vi] = ["Wyn", "Vi"].map(name => let_in(captain, name, club, :witness)) else never
    mull = Team { id: club, captain, witness: vi }
    id = add_match(add_season("Spring"), club, skye.id, march(1))
    since = checkpoint()
    mull.hand_in_by_name(id, "Ann 500, Bo 480, Cy 460")
    expect captain.open_tab("/matches/{id}").is_visible("Waiting for Wyn or Vi to sign.")
    for name in ["wyn", "vi"] {
      expect mail_to(name, since) == ["Mull v Skye: a sheet is ready for you to sign."]
    }

    seen_by_wyn = paper_seen_by(wyn, id)
    mull.sign(id)
    expect wyn.send(Server.signing.sign(seen_by_wyn)) fails e
      and e.message == "This sheet has been signed, so it can't change."
    vi.send(Server.posts.leave(club))
    skye.shoot_and_sign(id, [490])
    tab = open_tab("/matches/{id}")
    expect tab.texts(css(".score")) == ["2 – 0"] and tab.is_visible("Mull won")
    expect tab.is_visible("The squads were 3 and 1, so the top score from each counts.")
    expect tab.texts(css(".witnessed"))[0] == "Shot on Monday, Mar 1. Signed by Vi on Mar 1, 2027."
  })
}

test "a witness is shown the names, the scores, the day and the remarks" with test_tabs {
  play(() => {
    (id, mull, _) = mull_against_skye()
    move_clock(48h)
    mull.hand_in(id, [400, 590])
    mull.hand_in_edited(id, it => {
      it.shot_on = march(2)
      it.remarks = "A stiff wind."
    })

    tab = mull.witness.open_tab("/matches/{id}")
    expect tab.texts(css(".paper span")) == ["Mull 2", "590", "Mull 1", "400"]
    expect tab.is_visible("Shot on Tuesday, Mar 2. “A stiff wind.”")
  })
}

test "a correction that arrives while the witness is confirming isn't signed" with test_tabs {
  play(() => {
    (id, mull, _) = mull_against_skye()
    mull.hand_in(id, [500])
    witness = mull.witness.open_tab("/matches/{id}")
    witness.click("Sign as witness")
    mull.hand_in(id, [590])
    wait(10s)
    witness.click("Sign and seal")
    expect witness.has_text(css("body"), "changed")
    expect sheet_seen_by(mull.witness, id).signed is none
  })
}

test "a witness who follows a link while signed out is brought back to the sheet" with test_tabs {
  play(() => {
    (id, mull, _) = mull_against_skye()
    mull.hand_in(id, [500])
    tab = open_tab("/matches/{id}")
    tab.click("Sign in to see your club's sheet")
    sign_in_by_form(tab, "mull-witness", "a-password")
    expect tab.address() == "/matches/{id}" and tab.is_visible("Sign as witness")
  })
}
