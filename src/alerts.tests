import server/scenarios { Checkpoint, checkpoint, wait }
import ./fixtures { march }
import ./main { play }
import ./matches { terms_of }
import ./moving
import ./sheets { mull_against_skye, paper_seen_by }
import ./signing

with scenarios

// Returns the first line of each mail that they've been sent.
pub fn mail_to(name: Str, since: Checkpoint) -> List<Text> {
  wait(30s)
  since.outgoing_calls("MAIL {name}@example.com").map(call => Text(call.body.lines()[0]))
}

test "each officer is mailed when it's their turn, and both captains when the match opens" {
  play(() => {
    ((id, mull, skye), since) = (mull_against_skye(), checkpoint())
    mull.hand_in(id, [590])
    mull.hand_in(id, [591])
    expect mail_to("mull-witness", since) == ["Mull v Skye: a sheet is ready for you to sign."]
    mull.witness.send(Server.signing.send_back(paper_seen_by(mull.witness, id), "It was 509"))
    expect mail_to("mull-captain", since) == ["Mull v Skye: your witness has sent the sheet back."]

    mull.shoot_and_sign(id, [509])
    expect mail_to("skye-captain", since).is_empty() and mail_to("skye-witness", since).is_empty()
    last_signature = checkpoint()
    skye.shoot_and_sign(id, [500])
    for captain in ["mull-captain", "skye-captain"] {
      expect mail_to(captain, last_signature) == ["Mull v Skye: the result is in."]
    }

    body = copy last_signature.outgoing_calls("MAIL mull-captain@example.com")[0].body
    expect body.contains("https://app.example/matches/{id}")
  })
}

test "a proposal is mailed to the other captain, and their agreement to the first" {
  play(() => {
    ((id, mull, skye), since) = (mull_against_skye(), checkpoint())
    mull.captain.send(Server.moving.propose(terms_of(id), march(8)))
    skye.captain.send(Server.moving.accept(terms_of(id)))
    expect mail_to("skye-captain", since) == ["Mull v Skye: another week has been proposed."]
    expect mail_to("mull-captain", since) == ["Mull v Skye: the match has moved to another week."]
  })
}
