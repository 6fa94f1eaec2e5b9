import tasks
import test_tabs { css }
import server/scenarios { becomes_true, checkpoint, kill, move_clock, start, wait }
import ./account { signed_in }
import ./agenda { tasks_of }
import ./alerts { mail_to }
import ./fixtures { add_match, march }
import ./main { play }
import ./matches { public_page, terms_of }
import ./notices { newest_notice }
import ./rulings
import ./sheets
import ./signing
import ./teams { Team, add_team, mull_against_skye, paper_seen_by, scores_seen_by, sheet_seen_by }

with scenarios

test "a match only moves when the other club's captain agrees" {
  play(() => {
    ((id, mull, skye), yell) = (mull_against_skye(), add_team("Yell"))
    mull.captain.send(Server.moving.propose(terms_of(id), march(10)))
    for other in [copy mull.captain, copy skye.witness, copy yell.captain] {
      expect other.send(Server.moving.accept(terms_of(id))) fails e and e.kind is :forbidden
      expect other.send(Server.moving.set_week(terms_of(id), march(8))) fails e
        and e.kind is :forbidden
    }

    for other in [copy skye.witness, copy yell.captain] {
      expect other.send(Server.moving.propose(terms_of(id), march(15))) fails e
        and e.kind is :forbidden
      expect other.send(Server.moving.drop_proposal(terms_of(id))) fails e and e.kind is :forbidden
    }

    expect public_page(id).summary.week == march(1)
    skye.captain.send(Server.moving.accept(terms_of(id)))
    expect public_page(id).summary.week == march(8) and public_page(id).terms.proposal is none
    expect newest_notice() == "Mull v Skye was moved by agreement to the week of March 8, 2027."
  })
}

test "a proposal can't be accepted if it has changed, been overtaken or gone by" {
  play(() => {
    (id, mull, skye) = mull_against_skye()
    mull.captain.send(Server.moving.propose(terms_of(id), march(8)))
    stale = terms_of(id)
    mull.captain.send(Server.moving.propose(terms_of(id), march(15)))
    expect skye.captain.send(Server.moving.accept(stale)) fails e and e.code == "changed_elsewhere"

    _ = add_match(public_page(id).season.id, skye.id, add_team("Yell").id, march(15))
    expect skye.captain.send(Server.moving.accept(terms_of(id))) fails e
      and e.message.starts_with("Skye already has a match")
    move_clock(504h)
    expect skye.captain.send(Server.moving.accept(terms_of(id))) fails e
      and e.message == "That week is already over."
  })
}

test "a call that would change nothing is refused, and nothing is posted or mailed" {
  play(() => {
    ((id, mull, skye), secretary) = (mull_against_skye(), signed_in("secretary"))
    wait(30s)
    (terms, board, since) = (terms_of(id), newest_notice(), checkpoint())
    same_week = "That's the week it's in already."
    expect mull.captain.send(Server.moving.propose(terms, march(5))) fails e
      and e.message == same_week
    expect secretary.send(Server.moving.set_week(terms, march(5))) fails e
      and e.message == same_week
    expect skye.captain.send(Server.moving.accept(terms)) fails e
      and e.message == "No other week has been proposed."
    expect secretary.send(Server.rulings.reopen(terms)) fails e
      and e.message == "There's no ruling to take back."
    wait(30s)
    expect newest_notice() == board and since.outgoing_calls("MAIL").is_empty()
  })
}

test "a secretary's move ends a proposal, and both captains are mailed" {
  play(() => {
    (id, mull, skye) = mull_against_skye()
    mull.captain.send(Server.moving.propose(terms_of(id), march(8)))
    wait(30s)
    since = checkpoint()
    signed_in("secretary").send(Server.moving.set_week(terms_of(id), march(15)))
    expect public_page(id).terms.proposal is none and tasks_of(skye.captain).is_empty()
    expect newest_notice()
      == "Mull v Skye was moved by the secretary to the week of March 15, 2027."
    for captain in ["mull-captain", "skye-captain"] {
      expect mail_to(captain, since) == ["Mull v Skye: the match has moved to another week."]
    }
  })
}

test "nobody can move a match once a sheet is signed" {
  play(() => {
    (id, mull, skye) = mull_against_skye()
    mull.captain.send(Server.moving.propose(terms_of(id), march(8)))
    skye.shoot_and_sign(id, [500])
    refusal = "A sheet has been signed, so the week can't change now."
    expect skye.captain.send(Server.moving.accept(terms_of(id))) fails e and e.message == refusal
    expect signed_in("secretary").send(Server.moving.set_week(terms_of(id), march(8))) fails e
      and e.message == refusal
  })
}

test "scores from the old week can't be signed once a match has moved" {
  play(() => {
    (id, mull, _) = mull_against_skye()
    mull.hand_in(id, [500])
    signed_in("secretary").send(Server.moving.set_week(terms_of(id), march(8)))
    move_clock(168h)
    expect mull.sign(id) fails e and e.message.starts_with("This wasn't shot in the agreed week.")
    expect (sheet_seen_by(mull.captain, id).editor else never).entries.shot_on is none
  })
}

test "a sheet that was handed in goes back to its captain when the match moves" with test_tabs {
  play(() => {
    (id, mull, _) = mull_against_skye()
    mull.hand_in(id, [500])
    signed_in("secretary").send(Server.moving.set_week(terms_of(id), march(8)))
    witness = mull.witness.open_tab("/matches/{id}")
    expect not witness.is_visible("Sign as witness")
    expect witness.is_visible("Your captain can enter scores from Monday, Mar 8.")
    witness.close()

    move_clock(168h)
    expect tasks_of(mull.witness).is_empty()
    expect tasks_of(mull.captain) == ["Enter and hand in your scores against Skye."]
    (captain, since) = (mull.captain.open_tab("/matches/{id}"), checkpoint())
    captain.type("Mull 1", "510")
    captain.type("Day shot", "Monday, Mar 8")
    captain.click("Hand to witness")
    expect captain.is_visible("Waiting for mull-witness to sign.")
    expect mail_to("mull-witness", since) == ["Mull v Skye: a sheet is ready for you to sign."]
  })
}

test "a match that's moved and moved back has to be handed in again" with test_tabs {
  set_time_limit(2m)
  play(() => {
    (id, mull, skye) = mull_against_skye()
    mull.hand_in(id, [500])
    witness = mull.witness.open_tab("/matches/{id}")
    witness.click("Sign as witness")
    mull.captain.send(Server.moving.propose(terms_of(id), march(8)))
    skye.captain.send(Server.moving.accept(terms_of(id)))
    signed_in("secretary").send(Server.moving.set_week(terms_of(id), march(1)))
    expect tasks_of(mull.witness).is_empty()
    signing = mull.signing(id)
    expect mull.witness.send(signing) fails e
      and e.message == "The match has moved. The captain has to hand it in again."
    witness.click("Sign and seal")
    wait(30s)
    expect witness.is_visible("Your captain hasn't handed this to a witness yet.")
    expect sheet_seen_by(mull.witness, id).signed is none

    (captain, since) = (mull.captain.open_tab("/matches/{id}"), checkpoint())
    expect captain.value("Mull 1") == "500" and captain.value("Day shot") == "2027-03-01"
    captain.click("Hand to witness")
    expect mail_to("mull-witness", since) == ["Mull v Skye: a sheet is ready for you to sign."]
    witness.click("Sign as witness")
    witness.click("Sign and seal")
    expect sheet_seen_by(mull.witness, id).signed is not none
  })
}

test "of a move and a signature that race, exactly one wins" {
  play(() => {
    (id, mull, _) = mull_against_skye()
    mull.hand_in(id, [500])
    racers = [
      mull.witness.new_call(mull.signing(id)),
      signed_in("secretary").new_call(Server.moving.set_week(terms_of(id), march(8))),
    ]
    simulate(only: [], () => {
      won = tasks.map_index(2, i => racers[i].send().status() == 200)
      expect won[0] != won[1]
      summary = public_page(id).summary
      expect summary.first.is_signed == won[0] and (summary.week == march(8)) == won[1]
    })
  })
}

test "a sheet stays with the witness if another week is only proposed and declined" {
  play(() => {
    (id, mull, skye) = mull_against_skye()
    mull.hand_in(id, [500])
    mull.captain.send(Server.moving.propose(terms_of(id), march(8)))
    skye.captain.send(Server.moving.drop_proposal(terms_of(id)))
    expect tasks_of(mull.witness) == ["Check and sign the sheet against Skye."]
    mull.sign(id)
  })
}

test "one captain proposes a week, the other agrees, and the secretary moves it on" with test_tabs {
  play(() => {
    (id, mull, skye) = mull_against_skye()
    (asking, answering) =
      (mull.captain.open_tab("/matches/{id}"), skye.captain.open_tab("/matches/{id}"))
    asking.click("Propose another week")
    asking.type("New week", "2027-03-17")
    asking.click("Propose")
    expect asking.is_visible("Withdraw") and not asking.is_visible("Agree")
    expect becomes_true(15s, () => {
      answering.is_visible("Mull would like to move this to Mar 15 – Mar 21.")
    })

    wait(2s)
    answering.click("Agree")
    expect answering.texts(css("h1")) == ["Portsmouth, Mar 15 – Mar 21"]

    office = signed_in("secretary").open_tab("/matches/{id}")
    office.click("Oversee")
    office.click("Move to another week")
    office.type("New week", "2027-03-28")
    office.click("Move")
    expect office.texts(css("h1")) == ["Portsmouth, Mar 22 – Mar 28"]
  })
}

// ## Against a plain model

type Mover = captains | secretary

type Event =
  | hand_in
  | save_draft
  | send_back
  | move(Mover)
  | move_and_move_back(Mover, Mover)
  | decline_a_week
  | call_off_and_reopen
  | restart

type Events = List<Event> where it.size <= 8

// Moves it between the weeks of March 1 and March 8.
fn switch_week(id: Str, mull: Team, skye: Team, mover: Mover) {
  day = march(if public_page(id).summary.week == march(1) { 8 } else { 1 })
  if mover is :secretary {
    return signed_in("secretary").send(Server.moving.set_week(terms_of(id), day))
  }

  skye.captain.send(Server.moving.propose(terms_of(id), day))
  mull.captain.send(Server.moving.accept(terms_of(id)))
}

test "whatever happens to a match, its witness has the sheet just when a plain model says so" (
  events: Events,
) {
  set_time_limit(2m)
  play(() => {
    (id, mull, skye) = mull_against_skye()
    mull.hand_in(id, [500])
    var is_with_witness = true
    for event in events {
      has_begun = public_page(id).summary.week == march(1)
      match event {
        :hand_in | :save_draft => if has_begun {
          is_with_witness = event is :hand_in
          change = mull.entering(id, [500])
          _ = mull.captain.send(Server.sheets.save(id, mull.id, change, is_with_witness))
        }
        :send_back => {
          sending = Server.signing.send_back(paper_seen_by(mull.witness, id), "Check it")
          expect (mull.witness.post_call(sending).status() == 200) == is_with_witness
          is_with_witness = false
        }
        :move(mover) => {
          switch_week(id, mull, skye, mover)
          is_with_witness = false
        }
        :move_and_move_back(first, second) => {
          for mover in [first, second] { switch_week(id, mull, skye, mover) }
          is_with_witness = false
        }
        :decline_a_week => {
          skye.captain.send(Server.moving.propose(terms_of(id), march(15)))
          mull.captain.send(Server.moving.drop_proposal(terms_of(id)))
        }
        :call_off_and_reopen => {
          signed_in("secretary").send(Server.rulings.call_off(terms_of(id), "Storm"))
          signed_in("secretary").send(Server.rulings.reopen(terms_of(id)))
        }
        :restart => {
          kill()
          start([])
        }
      }

      shown = sheet_seen_by(mull.witness, id)
      expect shown.may_sign == is_with_witness and shown.may_send_back == is_with_witness
      expect tasks_of(mull.witness).is_empty() != is_with_witness
      expect scores_seen_by(mull.captain, id) == [500]
    }

    signing = mull.signing(id)
    expect (mull.witness.post_call(signing).status() == 200) == is_with_witness
  })
}
