// The access test can't try a call for people who don't exist yet when its set-up sends it. This
// has every kind of person send every call, just when it would work for the right one.
import calls { Edit, ExportCall, Seen }
import server/scenarios { TestClient, anonymous, move_clock, served_routes }
import ./account { joined, signed_in }
import ./adjustments
import ./clubs { ClubDetails, add_club }
import ./fixtures { march }
import ./main { play }
import ./matches { terms_of }
import ./moving
import ./people { invited }
import ./posts { holder, let_in }
import ./rulings
import ./seasons
import ./sheets
import ./signing
import ./squads
import ./teams { Team, add_team, mull_against_skye, paper_seen_by }

with scenarios

// The club is Mull, and its rival is Skye.
type Who =
  | visitor
  | stranger
  | applicant
  | former_captain
  | member
  | witness
  | captain
  | rival_witness
  | rival_captain
  | third_captain
  | former_secretary
  | secretary

data Cast { clients: List<TestClient>, tried: Set<Text> = Set() }

fn cast_for(mull: Team, skye: Team) -> Cast {
  Cast { clients: Who.all.map(who => client_for(who, mull, skye)) }
}

fn client_for(who: Who, mull: Team, skye: Team) -> TestClient {
  match who {
    :visitor => anonymous()
    :stranger => joined("stranger")
    :applicant => {
      applicant = joined("applicant")
      applicant.send(Server.posts.ask_to_join(mull.id))
      applicant
    }
    :former_captain => {
      leaver = let_in(mull.captain, "leaver", mull.id, :captain)
      leaver.send(Server.posts.leave(mull.id))
      leaver
    }
    :member => let_in(mull.captain, "member", mull.id, :member)
    :witness => copy mull.witness
    :captain => copy mull.captain
    :rival_witness => copy skye.witness
    :rival_captain => copy skye.captain
    :third_captain => add_team("Yell").captain
    :former_secretary => {
      (demoted, id) = invited("demoted", :secretary)
      signed_in("secretary").send(Server.people.set_role(id, :member))
      demoted
    }
    :secretary => signed_in("secretary")
  }
}

// Everyone else has to be turned away for who they are. A query then has to work for all of those
// who are allowed, and a mutation for the first.
fn Cast.only<T: Owned>(edit self, allowed: [Who], call: ExportCall<T>) -> ignorable T {
  @tried.add(call.path)
  for who in Who.all {
    status = if who is :visitor { 401 } else if allowed.has(who) { 200 } else { 403 }
    if status == 200 and not call.is_query { continue }
    expect (call.path, who, @clients[Int(who)].post_call(call).status()) == (call.path, who, status)
  }

  @clients[Int(allowed[0])].send(call)
}

// These are for everyone, or only touch the caller's own account or place.
const open_routes = """
  account/change_password account/join account/me account/my_name account/sign_in adjustments/list
  agenda/mine archers/list archers/one clubs/list clubs/one league/table live matches/list
  matches/of_club matches/one notices/list posts/ask_to_join posts/leave reset/send_link
  reset/set_password seasons/list session sign_out squad_lists/of_match
  """

test "each call is refused to everyone but those whom it's for" {
  set_time_limit(5m)
  play(() => {
    (id, mull, skye) = mull_against_skye()
    var cast = cast_for(mull, skye)
    try_accounts(edit cast)
    try_a_club(edit cast, mull)
    try_a_season(edit cast, mull, skye)
    try_a_match(edit cast, id, mull)

    // A new route fails here until it's tried above, or listed as open.
    untried = served_routes()
      .filter(((_, path)) => not cast.tried.has(path))
      .filter_map(((_, path)) => path.strip_prefix("/_calls/").map(it => Text(it)))
    expect untried.sorted().join(" ") == open_routes.replace("\n", " ")
  })
}

fn try_accounts(edit cast: Cast) {
  cast.only([:secretary], Server.people.invite("guest", "guest@example.com", :secretary))
  everyone = cast.only([:secretary], Server.people.list())
  guest = everyone.first_where(it => it.is_invited) else never
  cast.only([:secretary], Server.people.withdraw(guest.id))

  (_, ann_id) = invited("ann")
  cast.only([:secretary], Server.people.set_role(ann_id, :secretary))
  cast.only([:secretary], Server.posts.appoint(add_club("Unst"), ann_id, :member))
  cast.only([:secretary], Server.people.set_disabled(ann_id, true))
}

fn try_a_club(edit cast: Cast, mull: Team) {
  details = ClubDetails { name: "Coll", island: "Coll" }
  coll = cast.only([:secretary], Server.clubs.add(details))
  recoloring = Edit.of(details, ClubDetails { ..details, color: :red })
  cast.only([:secretary], Server.clubs.update(coll, recoloring))

  cast.only([:member, :witness, :captain, :secretary], Server.posts.in_club(mull.id))
  joined("bo").send(Server.posts.ask_to_join(mull.id))
  cast.only([:captain], Server.posts.set(holder(mull.captain, mull.id, "bo"), :member))
  cast.only([:captain, :secretary], Server.posts.set(holder(mull.captain, mull.id, "bo"), :witness))
  cast.only([:secretary, :captain], Server.posts.remove(holder(mull.captain, mull.id, "bo")))

  cast.only([:captain], Server.squads.add(mull.id, "Ailsa"))
  squad = cast.only([:member, :witness, :captain], Server.squads.list(mull.id))
  cast.only([:captain], Server.squads.rename(mull.id, squad[0].id, Edit.of("Ailsa", "Una")))
  cast.only([:captain], Server.squads.set_retired(mull.id, squad[0].id, true))
}

fn try_a_season(edit cast: Cast, mull: Team, skye: Team) {
  season = cast.only([:secretary], Server.seasons.add("Summer"))
  cast.only([:secretary], Server.seasons.rename(season, Edit.of("Summer", "Autumn")))
  cast.only([:secretary], Server.seasons.set_scoring(season, Edit.of(:level, :handicap)))
  id = cast.only([:secretary], Server.fixtures.add(season, mull.id, skye.id, :bray, march(8)))
  cast.only([:secretary], Server.adjustments.add(season, mull.id, 1, "Good sports"))

  captains = [Who.captain, :rival_captain]
  cast.only(captains, Server.moving.propose(terms_of(id), march(15)))
  cast.only(captains, Server.moving.drop_proposal(terms_of(id)))
  skye.captain.send(Server.moving.propose(terms_of(id), march(15)))
  cast.only([:captain], Server.moving.accept(terms_of(id)))
  cast.only([:secretary], Server.moving.set_week(terms_of(id), march(22)))
  cast.only([:secretary], Server.rulings.remove(terms_of(id)))

  cast.only([:secretary], Server.fixtures.draw(season, [mull.id, skye.id], :bray, march(8), 1))
  drawn = anonymous().send(Server.matches.list(season)).map(it => copy it.id)
  cast.only([:secretary], Server.rulings.clear_upcoming(season, Seen.of(drawn)))
}

fn try_a_match(edit cast: Cast, id: Str, mull: Team) {
  cast.only([:captain], Server.sheets.save(id, mull.id, mull.entering(id, [500]), true))

  // The rival club's people are sent their own sheet.
  cast.only([:member, :witness, :captain, :rival_witness, :rival_captain], Server.sheets.own(id))
  cast.only([:witness], Server.signing.send_back(paper_seen_by(mull.witness, id), "Check it"))
  mull.hand_in(id, [501])
  cast.only([:witness], mull.signing(id))

  move_clock(168h)
  cast.only([:secretary], Server.rulings.give_walkover(terms_of(id), "No sheet"))
  cast.only([:secretary], Server.rulings.reopen(terms_of(id)))
  cast.only([:secretary], Server.rulings.call_off(terms_of(id), "Storm"))
}
