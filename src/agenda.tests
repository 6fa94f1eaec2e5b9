import test_tabs { css }
import server/scenarios { TestClient, anonymous, move_clock }
import ./account { joined, signed_in }
import ./clubs { add_club }
import ./fixtures { march }
import ./main { play }
import ./matches { terms_of }
import ./moving
import ./posts { appointed }
import ./rulings
import ./signing
import ./teams { mull_against_skye, paper_seen_by, sheet_seen_by }

with scenarios

pub fn tasks_of(client: TestClient) -> List<Text> {
  client.send(Server.agenda.mine()).map(it => copy it.text)
}

test "a sheet is on the list of whoever has to act on it next" {
  play(() => {
    (id, mull, _) = mull_against_skye(day: 8)
    expect tasks_of(mull.captain).is_empty()
    move_clock(168h)
    expect tasks_of(mull.captain) == ["Enter and hand in your scores against Skye."]
    expect tasks_of(mull.witness).is_empty()

    mull.hand_in(id, [500])
    expect tasks_of(mull.captain).is_empty()
    expect tasks_of(mull.witness) == ["Check and sign the sheet against Skye."]
    mull.witness.send(Server.signing.send_back(paper_seen_by(mull.witness, id), "Check it"))
    expect tasks_of(mull.captain)[0].starts_with("Correct the sheet")

    mull.shoot_and_sign(id, [501])
    expect tasks_of(mull.captain).is_empty() and tasks_of(mull.witness).is_empty()
  })
}

type Upset = move_to_next_week | move_to_this_week | call_off | reopen | wait_a_week

// A call that doesn't suit the match as it stands is refused, and changes nothing.
fn undergo(upset: Upset, id: Str, weeks_passed: Int) {
  (office, terms) = (signed_in("secretary"), terms_of(id))
  _ = office.post_call(match upset {
    :move_to_next_week => Server.moving.set_week(terms, march(8 + 7 * weeks_passed))
    :move_to_this_week => Server.moving.set_week(terms, march(1 + 7 * weeks_passed))
    :call_off => Server.rulings.call_off(terms, "Storm")
    :reopen => Server.rulings.reopen(terms)
    :wait_a_week => return move_clock(168h)
  })
}

test "whatever befalls a match, its witness is asked to sign just when that would work" {
  set_time_limit(2m)
  upsets = [each(Upset.all), each(Upset.all)]
  play(() => {
    (id, mull, _) = mull_against_skye()
    mull.hand_in(id, [500])
    for i, upset in upsets {
      undergo(upset, id, upsets[..i].count(it => it is :wait_a_week))
    }

    (for_captain, for_witness) = (sheet_seen_by(mull.captain, id), sheet_seen_by(mull.witness, id))
    is_asked = [mull.captain, mull.witness].map(it => not tasks_of(it).is_empty())
    signing = mull.signing(id)
    is_signed = mull.witness.post_call(signing).status() == 200
    expect for_witness.may_sign == is_signed and is_asked[1] == is_signed

    // Otherwise, if anything can be done, the captain is asked and isn't told to wait.
    if for_captain.editor is not none {
      expect is_asked[0] != is_signed and (for_captain.step is :with_witness) == is_signed
    }
  })
}

test "a proposal waits for the other captain, and an overdue match for the secretary" {
  play(() => {
    ((id, mull, skye), secretary) = (mull_against_skye(day: 8), signed_in("secretary"))
    mull.captain.send(Server.moving.propose(terms_of(id), march(15)))
    expect tasks_of(skye.captain) == ["Mull has proposed another week. Agree or decline."]
    for other in [copy mull.captain, copy skye.witness, copy secretary] {
      expect tasks_of(other).is_empty()
    }

    move_clock(336h)
    expect tasks_of(secretary) == ["Mull v Skye is overdue. Chase it, or rule on it."]
    secretary.send(Server.rulings.call_off(terms_of(id), "Storm"))
    expect tasks_of(secretary).is_empty() and tasks_of(skye.captain).is_empty()
  })
}

test "a new league tells each person how to begin" with test_tabs {
  play(() => {
    expect tasks_of(signed_in("secretary")) == ["Add the league's clubs."]
    (mull, _, bo) = (add_club("Mull"), add_club("Skye"), joined("bo"))
    captain = appointed("ann", mull, :captain)
    expect tasks_of(signed_in("secretary"))
      == ["Appoint a captain for Skye.", "Start a season, and draw its fixtures."]
    expect tasks_of(bo) == ["Find your club, and ask to join it."]
      and tasks_of(anonymous()).is_empty()

    bo.send(Server.posts.ask_to_join(mull))
    tab = captain.open_tab("/")
    expect tab.texts(css(".agenda a"))
      == ["Answer 1 request to join.", "Appoint a witness, who can sign your sheets."]
    tab.click("Answer 1 request to join.")
    expect tab.address() == "/clubs/{mull}"
  })
}
