import test_tabs { css }
import server/scenarios { TestClient, anonymous, move_clock }
import ./account { joined, signed_in }
import ./clubs { add_club }
import ./fixtures { march }
import ./main { play }
import ./matches { terms_of }
import ./posts { appointed }
import ./rulings
import ./sheets { mull_against_skye, paper_seen_by }
import ./signing

with scenarios

pub fn tasks_of(client: TestClient) -> List<Text> {
  client.send(Server.agenda.mine()).map(it => copy it.text)
}

test "a sheet is on the list of whoever has to act on it next" {
  play(() => {
    (id, mull, _) = mull_against_skye(day: 8)
    expect tasks_of(mull.captain).is_empty()
    move_clock(168h)
    expect tasks_of(mull.captain) == ["Enter and hand in your scores against Skye."]
    expect tasks_of(mull.witness).is_empty()

    mull.hand_in(id, [500])
    expect tasks_of(mull.captain).is_empty()
    expect tasks_of(mull.witness) == ["Check and sign the sheet against Skye."]
    mull.witness.send(Server.signing.send_back(paper_seen_by(mull.witness, id), "Check it"))
    expect tasks_of(mull.captain)[0].starts_with("Correct the sheet")

    mull.shoot_and_sign(id, [501])
    expect tasks_of(mull.captain).is_empty() and tasks_of(mull.witness).is_empty()
  })
}

test "a proposal waits for the other captain, and an overdue match for the secretary" {
  play(() => {
    ((id, mull, skye), secretary) = (mull_against_skye(day: 8), signed_in("secretary"))
    mull.captain.send(Server.moving.propose(terms_of(id), march(15)))
    expect tasks_of(skye.captain) == ["Mull has proposed another week. Agree or decline."]
    for other in [copy mull.captain, copy skye.witness, copy secretary] {
      expect tasks_of(other).is_empty()
    }

    move_clock(336h)
    expect tasks_of(secretary) == ["Mull v Skye is overdue. Chase it, or rule on it."]
    secretary.send(Server.rulings.call_off(terms_of(id), "Storm"))
    expect tasks_of(secretary).is_empty() and tasks_of(skye.captain).is_empty()
  })
}

test "a new league tells each person how to begin" with test_tabs {
  play(() => {
    expect tasks_of(signed_in("secretary")) == ["Add the league's clubs."]
    (mull, _, bo) = (add_club("Mull"), add_club("Skye"), joined("bo"))
    captain = appointed("ann", mull, :captain)
    expect tasks_of(signed_in("secretary"))
      == ["Appoint a captain for Skye.", "Start a season, and draw its fixtures."]
    expect tasks_of(bo) == ["Find your club, and ask to join it."]
      and tasks_of(anonymous()).is_empty()

    bo.send(Server.posts.ask_to_join(mull))
    tab = captain.open_tab("/")
    expect tab.texts(css(".agenda a"))
      == ["Answer 1 request to join.", "Appoint a witness, who can sign your sheets."]
    tab.click("Answer 1 request to join.")
    expect tab.address() == "/clubs/{mull}"
  })
}
