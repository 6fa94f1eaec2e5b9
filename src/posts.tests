import tasks
import test_tabs { BrowserTab, css, in_row, open_tab, role }
import server/scenarios { TestClient, becomes_true, wait }
import ./account { joined, joined_at, signed_in }
import ./agenda { tasks_of }
import ./clubs { add_club }
import ./fixtures { add_match, march }
import ./main { play }
import ./notices { newest_notice }
import ./people { invited }
import ./seasons { add_season }
import ./sheets
import ./squads
import ./teams { mull_against_skye, scores_seen_by, sheet_seen_by }

with scenarios

// Returns someone whom the secretary has invited and given a post.
pub fn appointed(name: Str, club_id: Str, post: GivenPost) -> TestClient {
  (person, id) = invited(name)
  signed_in("secretary").send(Server.posts.appoint(club_id, id, post))
  person
}

// Returns someone who has asked to join, and whom the captain has given a post.
pub fn let_in(captain: TestClient, name: Str, club_id: Str, post: GivenPost) -> TestClient {
  person = joined(name)
  person.send(Server.posts.ask_to_join(club_id))
  captain.send(Server.posts.set(holder(captain, club_id, name), post))
  person
}

pub fn holder(client: TestClient, club_id: Str, name: Str) -> Seen<Holder> {
  everyone = client.send(Server.posts.in_club(club_id))
  Seen.of((everyone.first_where(it => it.name == name) else panic("not listed")).holder)
}

test "someone who asks to join sees nothing until a captain lets them in" {
  play(() => {
    mull = add_club("Mull")
    (captain, bo) = (appointed("ann", mull, :captain), joined("bo"))
    expect newest_notice() == "ann was brought into Mull from outside, as a captain."
    bo.send(Server.posts.ask_to_join(mull))
    expect bo.send(Server.posts.in_club(mull)) fails e and e.kind is :forbidden
    expect captain.send(Server.posts.in_club(mull))[0].email == "bo@example.com"

    captain.send(Server.posts.set(holder(captain, mull, "bo"), :member))
    expect bo.send(Server.posts.in_club(mull)).map(it => (copy it.name, copy it.email))
      == [("ann", none), ("bo", none)]
    captain.send(Server.posts.remove(holder(captain, mull, "bo")))
    expect bo.send(Server.posts.in_club(mull)) fails e and e.kind is :forbidden
  })
}

test "a club's people are listed by post, and then alphabetically" {
  play(() => {
    (mull, secretary) = (add_club("Mull"), signed_in("secretary"))
    for i, name in ["Torquil", "Òran", "calum", "Una"] {
      secretary.send(Server.people.invite(name, "person-{i}@example.com", :member))
      person =
        copy (secretary.send(Server.people.list()).first_where(it => it.name == name) else never)
      secretary.send(Server.posts.appoint(mull, person.id, if i == 3 { :captain } else { :member }))
    }

    expect secretary.send(Server.posts.in_club(mull)).map(it => copy it.name)
      == ["Una", "calum", "Òran", "Torquil"]
  })
}

test "the secretary lets someone in, or changes their post, in public" {
  play(() => {
    (mull, secretary) = (add_club("Mull"), signed_in("secretary"))
    joined("bo").send(Server.posts.ask_to_join(mull))
    secretary.send(Server.posts.set(holder(secretary, mull, "bo"), :member))
    expect newest_notice() == "bo was brought into Mull from outside, as a member."
    secretary.send(Server.posts.set(holder(secretary, mull, "bo"), :witness))
    expect newest_notice() == "bo is now a witness of Mull."
  })
}

test "only a club's own captain or the secretary gives out its posts" {
  play(() => {
    (mull, skye, secretary) = (add_club("Mull"), add_club("Skye"), signed_in("secretary"))
    _ = appointed("ann", mull, :member)
    ann = holder(secretary, mull, "ann")
    for other in [appointed("bo", mull, :witness), appointed("cy", skye, :captain), joined("di")] {
      expect other.send(Server.posts.set(ann, :captain)) fails e and e.kind is :forbidden
      expect other.send(Server.posts.remove(ann)) fails e and e.kind is :forbidden
    }

    secretary.send(Server.posts.remove(ann))
    expect newest_notice() == "ann was removed from Mull."
  })
}

test "a captain can't reach another club's member by naming their own club" {
  play(() => {
    (mull, skye) = (add_club("Mull"), add_club("Skye"))
    (ann, bo) = (appointed("ann", mull, :member), appointed("bo", skye, :captain))
    forged = Seen.of(Holder { ..holder(ann, mull, "ann").value, club_id: skye })
    expect bo.send(Server.posts.remove(forged)) fails e and e.kind is :not_found
  })
}

test "a secretary can't let themselves into a club" {
  play(() => {
    (mull, (ann, ann_id)) = (add_club("Mull"), invited("ann", :secretary))
    expect ann.send(Server.posts.appoint(mull, ann_id, :member)) fails e and e.kind is :forbidden
    ann.send(Server.posts.ask_to_join(mull))
    expect ann.send(Server.posts.set(holder(ann, mull, "ann"), :member)) fails e
      and e.message.starts_with("Nobody can give themselves a post.")
  })
}

test "nobody is in two clubs, and an old screen can't take someone out of their new one" {
  play(() => {
    (mull, skye, (ann, ann_id)) = (add_club("Mull"), add_club("Skye"), invited("ann"))
    ann.send(Server.posts.ask_to_join(mull))
    expect ann.send(Server.posts.ask_to_join(skye)) fails e and e.message.contains("chosen Mull")
    ann.send(Server.posts.leave(mull))
    ann.send(Server.posts.ask_to_join(skye))
    ann.send(Server.posts.leave(mull))
    expect signed_in("secretary").send(Server.posts.appoint(mull, ann_id, :captain)) fails e
      and e.message == "They've already chosen a club."
  })
}

test "turning down a request doesn't remove someone who has been let in meanwhile" {
  play(() => {
    mull = add_club("Mull")
    captain = appointed("ann", mull, :captain)
    joined("bo").send(Server.posts.ask_to_join(mull))
    waiting = holder(captain, mull, "bo")
    let_in(captain, "cy", mull, :captain).send(Server.posts.set(waiting, :witness))
    expect captain.send(Server.posts.remove(waiting)) fails e and e.code == "changed_elsewhere"
  })
}

// Returns the id of Ann, who has been invited and hasn't accepted.
pub fn invite_ann(secretary: TestClient) -> Text {
  secretary.send(Server.people.invite("ann", "ann@example.com", :member))
  copy (secretary.send(Server.people.list()).first_where(it => it.is_invited) else never).id
}

test "withdrawing an invitation ends the post that came with it, in public" {
  play(() => {
    (mull, secretary) = (add_club("Mull"), signed_in("secretary"))
    ann_id = invite_ann(secretary)
    secretary.send(Server.posts.appoint(mull, ann_id, :captain))
    secretary.send(Server.people.withdraw(ann_id))
    expect secretary.send(Server.posts.in_club(mull)).is_empty()
    expect newest_notice() == "ann was removed from Mull."
  })
}

test "inviting someone again under another name is posted, once they have a post" {
  play(() => {
    (mull, secretary) = (add_club("Mull"), signed_in("secretary"))
    ann_id = invite_ann(secretary)
    secretary.send(Server.people.invite("Anne", "ann@example.com", :member))
    expect newest_notice() == "Mull joined the league."
    secretary.send(Server.posts.appoint(mull, ann_id, :witness))
    secretary.send(Server.people.invite("Anne", "ann@example.com", :member))
    expect newest_notice() == "Anne was brought into Mull from outside, as a witness."
    secretary.send(Server.people.invite("Morag", "ann@example.com", :member))
    expect newest_notice() == "Anne is now called Morag."
  })
}

test "a club isn't left waiting for a witness whose account has been disabled" {
  play(() => {
    ((id, mull, _), secretary) = (mull_against_skye(), signed_in("secretary"))
    mull.hand_in(id, [500])
    witness_id = copy holder(secretary, mull.id, "mull-witness").value.id
    secretary.send(Server.people.set_disabled(witness_id, true))
    expect sheet_seen_by(mull.captain, id).witnesses.is_empty()
    expect tasks_of(mull.captain) == ["Appoint a witness, who can sign your sheets."]
    expect newest_notice() == "mull-witness was removed from Mull."

    secretary.send(Server.posts.set(holder(secretary, mull.id, "mull-captain"), :member))
    appointing = Server.posts.appoint(mull.id, witness_id, :witness)
    expect secretary.send(appointing) fails e and e.message == "That account is disabled."
    secretary.send(Server.people.set_disabled(witness_id, false))
    secretary.send(appointing)
    expect sheet_seen_by(mull.captain, id).witnesses == ["mull-witness"]
  })
}

// ## A club that has a captain

pub const captain_decides = "This club has a captain, who decides who joins."

test "a secretary can't get anyone past a captain to read a sealed sheet" {
  play(() => {
    ((id, mull, _), secretary) = (mull_against_skye(), signed_in("secretary"))
    mull.hand_in(id, [512])
    ((ann, ann_id), board) = (invited("ann"), newest_notice())
    for post in [Post.member, :witness, :captain] {
      expect secretary.send(Server.posts.appoint(mull.id, ann_id, post)) fails e
        and e.message == captain_decides
    }

    ann.send(Server.posts.ask_to_join(mull.id))
    letting_in = Server.posts.set(holder(secretary, mull.id, "ann"), :member)
    expect secretary.send(letting_in) fails e and e.message == captain_decides
    expect ann.send(Server.sheets.own(id)) fails e and e.kind is :forbidden
    expect newest_notice() == board

    mull.captain.send(letting_in)
    expect scores_seen_by(ann, id) == [512]
  })
}

test "a secretary who is a club's captain brings people into that club, and no other" {
  play(() => {
    ((_, mull, skye), (ann, _), (_, bo_id)) =
      (mull_against_skye(), invited("ann", :secretary), invited("bo"))
    ann.send(Server.posts.ask_to_join(mull.id))
    mull.captain.send(Server.posts.set(holder(ann, mull.id, "ann"), :captain))
    expect ann.send(Server.posts.appoint(skye.id, bo_id, :member)) fails e
      and e.message == captain_decides
    ann.send(Server.posts.appoint(mull.id, bo_id, :member))
    _ = let_in(ann, "cy", mull.id, :witness)
    expect newest_notice() == "cy was brought into Mull from outside, as a witness."
  })
}

test "of two captains who are appointed at once, only one gets in" {
  play(() => {
    simulate(only: [], () => {
      (mull, secretary) = (add_club("Mull"), signed_in("secretary"))
      racers = ["ann", "bo"].map(name => {
        secretary.new_call(Server.posts.appoint(mull, invited(name).1, :captain))
      })

      expect tasks.map_index(2, i => racers[i].send().status()).sorted() == [200, 403]
      expect secretary.send(Server.posts.in_club(mull)).size == 1
    })
  })
}

// ## Through the page

test "a secretary is only offered ways to bring someone in while a club has no captain"
    with test_tabs {
  set_time_limit(2m)
  play(() => {
    mull = add_club("Mull")
    (captain, newcomer) = (appointed("ann", mull, :captain), joined("bo").open_tab("/clubs/{mull}"))
    newcomer.click("Ask to join")
    expect newcomer.is_visible("You've asked to join. A captain will let you in.")
    office = signed_in("secretary").open_tab("/clubs/{mull}")
    expect office.is_visible("Edit details") and not office.is_visible("Appoint someone")
    office.click("Change bo's post")
    expect office.texts(role(:menuitem)) == ["Turn down"]
    office.press("escape")
    office.click("Change ann's post")
    expect office.texts(role(:menuitem))
      == ["Make a witness", "Make a member", "Remove from the club"]

    captain.send(Server.posts.leave(mull))
    for tab in [office, newcomer] { tab.reload() }
    expect newcomer.is_visible("You've asked to join. The secretary will let you in.")
    expect office.is_visible("Appoint someone")
    office.click("Change bo's post")
    expect office.is_visible("Let in as a captain")
  })
}

test "the secretary appoints a captain, who lets a witness in" with test_tabs {
  set_time_limit(2m)
  play(() => {
    (club, ann) = ("/clubs/{add_club("Mull")}", joined("ann"))
    office = signed_in("secretary").open_tab(club)
    office.click("Appoint someone")
    office.type("Person", "ann (ann@example.com)")
    office.click("Appoint")
    expect office.texts(css(".officers dd")) == ["ann", "Not appointed yet"]

    (captain, newcomer) = (ann.open_tab(club), joined("bo").open_tab(club))
    newcomer.click("Ask to join")
    expect newcomer.is_visible("Withdraw request") and not newcomer.is_visible("People")
    expect becomes_true(15s, () => captain.is_visible("asks to join"))
    expect not captain.is_visible("Change ann's post")
    captain.click("Change bo's post")
    captain.click("Let in as a witness")
    expect becomes_true(15s, () => newcomer.texts(css(".people .badge")) == ["captain", "witness"])
    expect not newcomer.is_visible("Change ann's post")

    visitor = open_tab(club, browser: "visitor")
    expect visitor.texts(css(".officers dd")) == ["ann", "bo"]
    expect not visitor.is_visible("People") and not visitor.is_visible("Ask to join")
    wait(2s)  // The page ignores a press on a button that has only just changed.
    newcomer.click("Leave club")
    newcomer.click("Leave")
    expect newcomer.is_visible("Ask to join") and not newcomer.is_visible("People")
  })
}

// ## Reading an address

// Whether it's on the screen, and nothing around it cuts it off or has to be scrolled sideways.
fn shows_whole(tab: BrowserTab, address: Str) -> Bool {
  tab.screen().contains(address) and not tab.overflows_horizontally(css("*", showing: address))
}

test "on a phone, a captain can tell namesakes apart by their addresses, and answer each"
    with test_tabs {
  set_time_limit(2m)
  width = each(360, 430, 800, 1024)
  play(() => {
    mull = add_club("Mull")
    captain = appointed("cal", mull, :captain)
    _ = let_in(captain, "wyn", mull, :witness)
    (own, rival) = ("morag.macleod@mull.example", "morag.macleod@skye.example")
    long = "{"m".repeat(60)}@{"w".repeat(11)}.example"
    for address in [own, rival, long] {
      joined_at("Morag MacLeod", address).send(Server.posts.ask_to_join(mull))
    }

    tab = captain.open_tab("/clubs/{mull}")
    tab.resize(width, 900)
    for address in [own, rival, long, "wyn@example.com"] { expect shows_whole(tab, address) }
    expect not tab.overflows_horizontally(css("html"))
    for (address, answer) in [
      (own, "Let in as a member"),
      (rival, "Turn down"),
      (long, "Let in as a witness"),
    ] {
      wait(2s)
      tab.click(in_row(address, "Change Morag MacLeod's post"))
      tab.click(answer)
    }

    morags = captain.send(Server.posts.in_club(mull)).filter(it => it.name == "Morag MacLeod")
    expect morags.map(it => "{it.email else ""} {it.holder.post.name}")
      == ["{long} witness", "{own} member"]
  })
}

// Returns an address of this size, in the widest letters and with nowhere to break a line.
fn wide_address(start: Str, size: Int) -> Text {
  domain = concat(List.filled_by(size - 65 - 8, i => if i % 61 == 60 { "." } else { "w" }))
  "{start.pad_end(64, 'm')}@{domain.utf8_lossy()}.example"
}

test "wherever a club's page has an address, it's whole, whatever its length and the screen's width"
    with test_tabs {
  set_time_limit(3m)
  (name, size) = each((Text("Al"), 74), ("W".repeat(100), 254))
  play(() => {
    (mull, secretary) = (add_club("Mull"), signed_in("secretary"))
    [member, applicant, stranger] = ["a", "b", "c"].map(it => wide_address(it, size)) else never
    joined_at(name, member).send(Server.posts.ask_to_join(mull))
    secretary.send(Server.posts.set(holder(secretary, mull, name), :witness))
    joined_at(name, applicant).send(Server.posts.ask_to_join(mull))
    _ = joined_at(name, stranger)
    tab = secretary.open_tab("/clubs/{mull}")
    expect widths_that_hide(tab, [member, applicant]) == []
    tab.click("Appoint someone")
    tab.press_in("Person", "down")
    expect widths_that_hide(tab, [stranger]) == []
    tab.click(role(:option, "{name} ({stranger})"))
    expect widths_that_hide(tab, [stranger]) == []

    // A captain has the squad beside the people. No other long name may widen the page either.
    captain = appointed("cal", mull, :captain)
    captain.send(Server.squads.add(mull, name.first_bytes(60)))
    _ = add_match(add_season(name.first_bytes(60)), mull, add_club(name.first_bytes(60)), march(1))
    expect widths_that_hide(captain.open_tab("/clubs/{mull}"), [member, applicant]) == []
  })
}

fn widths_that_hide(tab: BrowserTab, addresses: [Text]) -> List<Int> {
  var widths = List<Int>()
  for width in 360..=1320 by 40 {
    tab.resize(width, 900)
    if not addresses.all(it => shows_whole(tab, it)) { widths.push(width) }
  }

  widths
}
