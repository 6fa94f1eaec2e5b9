import calls { Seen }
import server/access_test { Customer }
import server/scenarios { Reply, TestClient, anonymous }
import server/two_worlds
import ./account { joined, signed_in }
import ./clubs { add_club }
import ./duels { Score }
import ./fixtures { add_match, march }
import ./main { play }
import ./matches { terms_of }
import ./moving
import ./people { invited }
import ./posts { Holder, appointed, holder }
import ./seasons { add_season }
import ./signing
import ./squads
import ./teams { Team, mull_against_skye, paper_seen_by }

// This fails if a club can see or change what's another's, or use what's the secretary's. It finds
// each export by itself. What the league publishes is listed here.
test "each route keeps clubs apart" with scenarios {
  set_time_limit(15m)
  access_test.run(play, set_up_club, [
    :shared("/_calls/account/join"),
    :shared("/_calls/reset/*"),
    :shared_reply("/_calls/clubs/list"),
    :shared("/_calls/clubs/one"),
    :shared("/_calls/adjustments/list"),
    :shared("/_calls/archers/*"),
    :shared("/_calls/league/*"),
    :shared("/_calls/matches/*"),
    :shared("/_calls/seasons/list"),
    :shared("/_calls/notices/list"),
    :shared("/_calls/squad_lists/of_match"),
    :shared_input("/_calls/posts/ask_to_join", "club_id"),
  ])
}

// The first test lets a `:shared` route send anything. This one plays a scene twice, changing only
// a secret, and fails if any route then sends an outsider something different.
test "a member can't tell what another's email address is" with scenarios {
  set_time_limit(15m)
  two_worlds.run(play, worlds => {
    (secretary, (bo, _)) = (signed_in("secretary"), invited("bo"))
    (mull, skye, season) = (add_club("Mull"), add_club("Skye"), add_season("Spring"))
    outsiders = [bo, anonymous()]
    _ = worlds.secretly_either(
      owner: secretary,
      outsiders,
      () => secretary.post_call(Server.people.invite("Ann", "ann@example.com", :member)),
      () => secretary.post_call(Server.people.invite("Ann", "amy@example.com", :member)),
    )

    ann = copy (secretary.send(Server.people.list()).first_where(it => it.is_invited) else never)
    appointing = Server.posts.appoint(mull, ann.id, :member)
    all_try(outsiders, appointing)
    secretary.send(appointing)
    all_try(outsiders, Server.posts.set(holder(secretary, mull, "Ann"), :witness))
    all_try(outsiders, Server.fixtures.draw(season, [mull, skye], :bray, march(8), 1))
  })
}

// Here the outsiders can't even tell whether there's a sheet, or what its witness made of it.
test "nobody outside a club can tell anything about its unsigned sheet" with scenarios {
  set_time_limit(15m)
  two_worlds.run(play, worlds => {
    (id, mull, skye) = mull_against_skye()
    skye.shoot_and_sign(id, [500, 400])
    outsiders = outsiders_of(mull, skye)
    _ = worlds.secretly(owner: mull.captain, outsiders, () => {
      mull.hand_in(id, [510])
      mull.witness.post_call(Server.signing.send_back(paper_seen_by(mull.witness, id), "Too good"))
    })

    all_try(outsiders, confirming_the_witness(mull))
  })
}

test "nobody outside a club can tell what's on a sheet that only it has signed" with scenarios {
  set_time_limit(15m)
  two_worlds.run(play, worlds => {
    (id, mull, skye) = mull_against_skye()
    outsiders = outsiders_of(mull, skye)
    _ = worlds.secretly_either(
      owner: mull.captain,
      outsiders,
      () => signed_with(mull, id, [510]),
      () => signed_with(mull, id, [300, 200, 100]),
    )

    all_try(outsiders, confirming_the_witness(mull))
  })
}

fn signed_with(team: Team, match_id: Str, scores: [Score]) -> Reply {
  team.hand_in(match_id, scores)
  team.witness.post_call(team.signing(match_id))
}

// This is for the calls whose arguments two_worlds can't make up.
pub fn all_try(outsiders: [TestClient], call: calls.ExportCall<()>) {
  for outsider in outsiders { _ = outsider.post_call(call) }
}

pub fn confirming_the_witness(team: Team) -> calls.ExportCall<()> {
  Server.posts.set(holder(team.captain, team.id, "mull-witness"), :witness)
}

pub fn outsiders_of(team: Team, rival: Team) -> List<TestClient> {
  applicant = joined("applicant")
  applicant.send(Server.posts.ask_to_join(team.id))
  [rival.captain, signed_in("secretary"), applicant, anonymous()]
}

// This is called for each of two clubs, on one server. A call that only works once is only tried by
// those whom the set-up has finished with. So everyone is appointed and looked up first, and those
// who have to be refused send nothing. That leaves the four calls that it takes to appoint them
// and one try at posts/set, which callers.tests covers.
fn set_up_club(name: Str) -> Customer {
  (club, secretary, signed_out) = (add_club(name), signed_in("secretary"), joined("old-{name}"))
  expect signed_out.post("/_calls/sign_out", "").status() == 204
  witness = appointed("witness-{name}", club, :witness)
  member = appointed("member-{name}", club, :member)
  idle_witness = appointed("idle-witness-{name}", club, :witness)
  idle_captain = appointed("idle-captain-{name}", club, :member)
  leaver = appointed("left-{name}", club, :member)
  captain = appointed("captain-{name}", club, :captain)
  rival = add_club("rival-{name}")
  rival_captain = appointed("rival-{name}", rival, :captain)
  applicants = ["new-{name}", "unwanted-{name}"]
  for applicant in applicants { joined(applicant).send(Server.posts.ask_to_join(club)) }
  [welcome, unwanted] = applicants.map(it => holder(captain, club, it)) else never
  [idle, leaving] =
    ["idle-captain-{name}", "left-{name}"].map(it => holder(captain, club, it)) else never
  removing_leaver = Server.posts.remove(Seen.of(Holder { ..leaving.value, post: :captain }))

  captain.send(Server.posts.set(idle, :captain))
  captain.send(Server.posts.set(leaving, :captain))
  captain.send(Server.posts.set(welcome, :member))
  captain.send(Server.posts.remove(unwanted))
  play_matches(name, Team { id: club, captain, witness }, rival, rival_captain)
  Customer {
    people: [copy captain, rival_captain, copy witness, copy member],
    staff: [secretary],
    staff_only: [
      "/_calls/people/*", "/_calls/clubs/add", "/_calls/clubs/update", "/_calls/posts/appoint",
      "/_calls/seasons/add", "/_calls/seasons/rename", "/_calls/seasons/set_scoring",
      "/_calls/fixtures/*", "/_calls/moving/set_week", "/_calls/rulings/*",
      "/_calls/adjustments/add",
    ],
    refused: [
      (signed_out, "/_calls/account/my_name"),
      (idle_witness, only_for_captains),
      (member, only_for_captains),
      (member, "/_calls/signing/*"),
      (idle_captain, "/_calls/signing/*"),
    ],
    leavers: [(leaver, captain.new_call(removing_leaver))],
  }
}

const only_for_captains = "/_calls/posts/set /_calls/posts/remove /_calls/squads/* /_calls/sheets/* /_calls/moving/* except /_calls/squads/list /_calls/sheets/own"

// This leaves one match with the club's sheet signed, and one with a proposal to answer.
fn play_matches(name: Str, team: Team, rival: Str, rival_captain: TestClient) {
  season = add_season(name)
  id = add_match(season, team.id, rival, march(1))
  team.captain.send(Server.squads.add(team.id, "archer-{name}"))
  team.hand_in(id, [500])
  team.witness.send(Server.signing.send_back(paper_seen_by(team.witness, id), "reason-{name}"))
  team.shoot_and_sign(id, [510])

  later = add_match(season, team.id, rival, march(8))
  rival_captain.send(Server.moving.propose(terms_of(later), march(15)))
  team.captain.send(Server.moving.accept(terms_of(later)))
  team.captain.send(Server.moving.propose(terms_of(later), march(22)))
  rival_captain.send(Server.moving.propose(terms_of(later), march(29)))
}
