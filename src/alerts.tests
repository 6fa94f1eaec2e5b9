import calls { Seen }
import server/scenarios { Checkpoint, anonymous, checkpoint, kill, set_peer, start, wait }
import ./account { joined, mailed_code, signed_in }
import ./clubs { add_club }
import ./fixtures { add_match, march }
import ./main { play }
import ./matches { terms_of }
import ./moving
import ./notices { newest_notice }
import ./people { invited }
import ./posts { GivenPost, Holder, appointed, captain_decides, holder, invite_ann, let_in }
import ./reset
import ./seasons { add_season }
import ./signing
import ./squads
import ./teams { Team, add_team, mull_against_skye, paper_seen_by }

with scenarios

// Returns the first line of each mail that they've been sent.
pub fn mail_to(name: Str, since: Checkpoint) -> List<Text> {
  wait(30s)
  since.outgoing_calls("MAIL {name}@example.com").map(call => Text(call.body.lines()[0]))
}

test "each officer is mailed when it's their turn, and both captains when the match opens" {
  play(() => {
    ((id, mull, skye), since) = (mull_against_skye(), checkpoint())
    mull.hand_in(id, [590])
    mull.hand_in(id, [591])
    expect mail_to("mull-witness", since) == ["Mull v Skye: a sheet is ready for you to sign."]
    mull.witness.send(Server.signing.send_back(paper_seen_by(mull.witness, id), "It was 509"))
    expect mail_to("mull-captain", since) == ["Mull v Skye: your witness has sent the sheet back."]

    mull.shoot_and_sign(id, [509])
    expect mail_to("skye-captain", since).is_empty() and mail_to("skye-witness", since).is_empty()
    last_signature = checkpoint()
    skye.shoot_and_sign(id, [500])
    for captain in ["mull-captain", "skye-captain"] {
      expect mail_to(captain, last_signature) == ["Mull v Skye: the result is in."]
    }

    body = copy last_signature.outgoing_calls("MAIL mull-captain@example.com")[0].body
    expect body.contains("https://app.example/matches/{id}")
  })
}

test "a proposal is mailed to the other captain, and their agreement to the first" {
  play(() => {
    ((id, mull, skye), since) = (mull_against_skye(), checkpoint())
    mull.captain.send(Server.moving.propose(terms_of(id), march(8)))
    skye.captain.send(Server.moving.accept(terms_of(id)))
    expect mail_to("skye-captain", since) == ["Mull v Skye: another week has been proposed."]
    expect mail_to("mull-captain", since) == ["Mull v Skye: the match has moved to another week."]
  })
}

// ## What a secretary does to a club

// Returns the id of Mull, which has a saved sheet. Cal is its captain, Wyn its witness and Mo a
// member, and Ann has asked to join.
fn mull_with_an_applicant() -> Text {
  (id, skye) = (add_club("Mull"), add_team("Skye"))
  captain = appointed("cal", id, :captain)
  mull = Team { id, captain, witness: let_in(captain, "wyn", id, :witness) }
  _ = let_in(captain, "mo", id, :member)
  joined("ann").send(Server.posts.ask_to_join(id))
  captain.send(Server.squads.add(id, "Ailsa"))
  mull.hand_in(add_match(add_season("Spring"), id, skye.id, march(1)), [512])
  wait(30s)
  id
}

// Returns a name for each mail to anyone, once it has checked that they all have just this notice.
fn readers_of(notice: Str, since: Checkpoint) -> List<Text> {
  wait(30s)
  for call in since.outgoing_calls("MAIL") {
    expect call.body.trim() == "{notice}\n\nhttps://app.example/notices"
  }

  since.outgoing_calls("MAIL").map(call => Text(call.text.cut('@').0["MAIL ".size..])).sorted()
}

test "a club is mailed when a secretary unseats its captain, and then lets someone in" {
  play(() => {
    (mull, secretary) = (mull_with_an_applicant(), signed_in("secretary"))
    joined("bo").send(Server.posts.ask_to_join(mull))
    unseating = checkpoint()
    secretary.send(Server.posts.set(holder(secretary, mull, "cal"), :member))
    expect readers_of("cal is now a member of Mull.", unseating) == ["cal", "mo", "wyn"]

    letting_in = checkpoint()
    secretary.send(Server.posts.set(holder(secretary, mull, "ann"), :captain))
    expect secretary.send(Server.posts.set(holder(secretary, mull, "bo"), :member)) fails e
      and e.message == captain_decides
    notice = "ann was brought into Mull from outside, as a captain."
    expect readers_of("{notice} Their address is ann@example.com.", letting_in)
      == ["ann", "cal", "mo", "wyn"]
  })
}

test "a stranger who is brought in under the captain's name can't pass for the captain" {
  play(() => {
    (mull, secretary) = (add_club("Mull"), signed_in("secretary"))
    wyn = let_in(appointed("Cal", mull, :captain), "Wyn", mull, :witness)
    inviting = checkpoint()
    secretary.send(Server.people.invite("Cal", "spy@example.com", :member))
    anonymous().send(Server.reset.set_password(mailed_code("spy", inviting), "a-password"))
    spy = secretary.send(Server.people.list()).first_where(it => it.email == "spy@example.com")
    secretary.send(Server.posts.set(holder(secretary, mull, "Cal"), :member))
    wait(30s)

    since = checkpoint()
    secretary.send(Server.posts.appoint(mull, (spy else never).id, :captain))
    notice = "Cal was brought into Mull from outside, as a captain."
    board = anonymous().send(Server.notices.list(none)).notices.map(it => copy it.text)
    expect board[..2] == [notice, "Cal is now a member of Mull."]
    expect not board.any(it => it.contains("@"))
    expect readers_of("{notice} Their address is spy@example.com.", since) == ["cal", "spy", "wyn"]
    expect wyn.send(Server.posts.in_club(mull)).all(it => it.email is none)
  })
}

test "an applicant is brought in from outside too, but not by a promotion or by a captain" {
  play(() => {
    (unst, secretary, una) = (add_club("Unst"), signed_in("secretary"), joined("Una"))
    for applicant in [copy una, joined("Ulf")] { applicant.send(Server.posts.ask_to_join(unst)) }
    letting_in = checkpoint()
    secretary.send(Server.posts.set(holder(secretary, unst, "Una"), :witness))
    notice = "Una was brought into Unst from outside, as a witness."
    expect newest_notice() == notice
    expect readers_of("{notice} Their address is una@example.com.", letting_in) == ["una"]

    since = checkpoint()
    secretary.send(Server.posts.set(holder(secretary, unst, "Una"), :captain))
    una.send(Server.posts.set(holder(una, unst, "Ulf"), :member))
    expect newest_notice() == "Una is now a captain of Unst."
    expect readers_of(newest_notice(), since).is_empty()
  })
}

test "a club is mailed when a secretary disables its captain, but not when one is promoted" {
  play(() => {
    (mull, secretary, since) = (mull_with_an_applicant(), signed_in("secretary"), checkpoint())
    secretary.send(Server.people.set_disabled(holder(secretary, mull, "cal").value.id, true))
    secretary.send(Server.posts.set(holder(secretary, mull, "mo"), :captain))
    expect newest_notice() == "mo is now a captain of Mull."
    expect readers_of("cal was removed from Mull.", since) == ["cal", "mo", "wyn"]
  })
}

test "a secretary who takes a club's people out one by one mails each of them, and those left" {
  play(() => {
    (mull, secretary, removing) = (mull_with_an_applicant(), signed_in("secretary"), checkpoint())
    secretary.send(Server.posts.remove(holder(secretary, mull, "mo")))
    expect readers_of("mo was removed from Mull.", removing) == ["cal", "mo", "wyn"]

    for (name, readers) in [("wyn", "cal wyn"), ("cal", "cal")] {
      disabling = checkpoint()
      secretary.send(Server.people.set_disabled(holder(secretary, mull, name).value.id, true))
      expect readers_of("{name} was removed from Mull.", disabling).join(" ") == readers
    }

    turning_down = checkpoint()
    secretary.send(Server.posts.remove(holder(secretary, mull, "ann")))
    expect readers_of(newest_notice(), turning_down).is_empty()
  })
}

test "a secretary can't stop a notice's mail by disabling its readers before it's sent" {
  play(() => {
    (mull, secretary) = (mull_with_an_applicant(), signed_in("secretary"))
    set_peer("smtp", :down)
    secretary.send(Server.posts.set(holder(secretary, mull, "cal"), :member))
    for name in ["cal", "wyn", "mo"] {
      secretary.send(Server.people.set_disabled(holder(secretary, mull, name).value.id, true))
    }

    kill()
    set_peer("smtp", :ok)
    since = checkpoint()
    start([])
    (unseated, removed) = ("cal is now a member of Mull.", "was removed from Mull.")
    expect mail_to("cal", since).sorted() == [unseated, "cal {removed}"]
    expect mail_to("wyn", since).sorted() == [unseated, "cal {removed}", "wyn {removed}"]
    expect mail_to("mo", since).sorted()
      == [unseated, "cal {removed}", "mo {removed}", "wyn {removed}"]
    expect since.outgoing_calls("MAIL").size == 9
  })
}

test "a secretary can't stop a notice's mail by the name that they give someone" {
  name = each("Ann\r\nBcc: x", "Ann\n.\n", "Ann\r", "Ann\u{0}", "Éilidh 🏹")
  play(() => {
    (mull, secretary) = (add_club("Mull"), signed_in("secretary"))
    _ = appointed("mo", mull, :member)
    ann_id = invite_ann(secretary)
    secretary.send(Server.people.invite(name, "ann@example.com", :member))
    wait(30s)
    since = checkpoint()
    secretary.send(Server.posts.appoint(mull, ann_id, :member))
    expect mail_to("mo", since).size == 1
  })
}

// Each thing that a secretary can do to Ann.
type Deed = appoint(GivenPost) | set(GivenPost) | remove | disable | withdraw

// Returns the ids of Mull and of Ann, who has this post there. Cal has his, Mo is a member and Bo
// has asked to join. Only an invitation that hasn't been accepted can be withdrawn.
fn mull_with(ann_post: Post?, cal_post: GivenPost, is_only_invited: Bool) -> (Text, Text) {
  (mull, secretary) = (add_club("Mull"), signed_in("secretary"))
  _ = appointed("di", add_club("Skye"), :captain)
  for name in ["cal", "mo"] { _ = appointed(name, mull, :member) }
  joined("bo").send(Server.posts.ask_to_join(mull))
  ann_id = if is_only_invited { invite_ann(secretary) } else { invited("ann").1 }
  match ann_post {
    none => {}
    some(:applicant) => signed_in("ann").send(Server.posts.ask_to_join(mull))
    some(post) => secretary.send(Server.posts.appoint(mull, ann_id, post))
  }

  secretary.send(Server.posts.set(holder(secretary, mull, "cal"), cal_post))
  wait(30s)
  (mull, ann_id)
}

test "whatever a secretary does, a club is mailed just when it loses a captain, or anyone comes or goes" {
  set_time_limit(2m)
  deed = each(
    Deed.appoint(:captain),
    :appoint(:member),
    :set(:captain),
    :set(:witness),
    :set(:member),
    :remove,
    :disable,
    :withdraw,
  )
  was = each(none, some(Post.applicant), some(:captain), some(:witness), some(:member))
  cal_post = each(Post.captain, :member)
  if deed is :withdraw and was == :applicant { return }
  play(() => {
    (mull, ann_id) = mull_with(was, cal_post, is_only_invited: deed is :withdraw)
    (secretary, since) = (signed_in("secretary"), checkpoint())
    seen = Seen.of(Holder { id: ann_id, club_id: mull, post: was else :applicant })
    reply = secretary.post_call(match deed {
      :appoint(post) => Server.posts.appoint(mull, ann_id, post)
      :set(post) => Server.posts.set(seen, post)
      :remove => Server.posts.remove(seen)
      :disable => Server.people.set_disabled(ann_id, true)
      :withdraw => Server.people.withdraw(ann_id)
    })

    is_door_open = cal_post is not :captain
    expect (reply.status() == 200) == match deed {
      :appoint(_) => was is none and is_door_open
      :set(_) => was is not none and (was != :applicant or is_door_open)
      :remove => was is not none
      :disable | :withdraw => true
    }

    everyone = secretary.send(Server.posts.in_club(mull))
    now = everyone.first_where(it => it.name == "ann")?.holder.post
    is_unseated = was == :captain and now != :captain
    is_brought_in = was is none | some(:applicant) and now is not none | some(:applicant)
    is_taken_out = was is not none | some(:applicant) and now is none
    var readers = List<Text>()
    if is_unseated or is_brought_in or is_taken_out { readers = ["ann", "cal", "mo"] }

    // Only a newcomer is called one, and only their mail has an address.
    notice = newest_notice()
    expect notice.starts_with("ann was brought into Mull from outside") == is_brought_in
    expect not notice.contains("@")
    address = if is_brought_in { " Their address is ann@example.com." } else { "" }
    expect readers_of("{notice}{address}", since) == readers
  })
}
