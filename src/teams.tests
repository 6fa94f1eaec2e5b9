// Helpers for scenes, which set up clubs and have them hand in and sign their sheets.
import calls { Edit, ExportCall, Seen }
import time { Date }
import server/scenarios { TestClient, move_clock }
import ../share/rounds { Round }
import ./account { signed_in }
import ./clubs { add_club }
import ./duels { Score }
import ./fixtures { add_match, march }
import ./main { play }
import ./posts { appointed, let_in }
import ./seasons { add_season }
import ./sheets { Editor, Entries, Newcomer, OwnSheet, Paper }
import ./signing
import ./squads
import ./state { Scoring }

// ## Setting up

pub data Team { id: Text, captain: TestClient, witness: TestClient }

// Adds a club with a captain and a witness, such as "mull-captain" and "mull-witness". Its archers
// are the usual ones, unless others are given.
pub fn add_team(name: Str, archers: List<Text>? = none) -> Team {
  id = add_club(name)
  captain = appointed("{name.lower_ascii()}-captain", id, :captain)
  for archer in archers else usual_archers(name) { captain.send(Server.squads.add(id, archer)) }
  Team { id, captain, witness: let_in(captain, "{name.lower_ascii()}-witness", id, :witness) }
}

// Returns five, such as "Mull 1" to "Mull 5".
pub fn usual_archers(club: Str) -> List<Text> { List.filled_by(5, i => "{club} {i + 1}") }

// This is for old data, and for a scene that outlasts a session's thirty days. `name` is the one
// that the club was added under.
pub fn signed_in_team(id: Str, name: Str) -> Team {
  club = name.lower_ascii()
  Team { id, captain: signed_in("{club}-captain"), witness: signed_in("{club}-witness") }
}

// Returns a match between Mull and Skye in the week that has this day of March, and those clubs.
pub fn mull_against_skye(day: Int = 1) -> (Text, Team, Team) {
  (mull, skye) = (add_team("Mull"), add_team("Skye"))
  (add_match(add_season("Spring"), mull.id, skye.id, march(day)), mull, skye)
}

pub fn archer_id(team: Team, name: Str) -> Text {
  squad = team.captain.send(Server.squads.list(team.id))
  (squad.first_where(it => it.name == name) else panic("they aren't in the squad")).id
}

// ## Reading a sheet

pub fn sheet_seen_by(client: TestClient, match_id: Str) -> OwnSheet {
  client.send(Server.sheets.own(match_id))
}

pub fn paper_seen_by(client: TestClient, match_id: Str) -> Seen<Paper> {
  Seen.of(sheet_seen_by(client, match_id).paper else panic("nothing has been entered"))
}

pub fn scores_seen_by(client: TestClient, match_id: Str) -> List<Score> {
  (sheet_seen_by(client, match_id).paper?.cards else []).map(card => card.score)
}

// ## Handing in

fn Team.editor(self, match_id: Str) -> Editor {
  sheet_seen_by(@captain, match_id).editor else panic("they can't edit it")
}

// Gives the scores to the form's first archers, on the latest day that's offered.
pub fn Team.entering(self, match_id: Str, scores: [Score]) -> Edit<Entries> {
  shown = @editor(match_id)
  var typed = Entries { ..shown.entries, shot_on: shown.days.last() }
  for i, edit line in typed.lines { line.score = scores.get(i) }
  Edit.of(shown.entries, typed)
}

// Hands in just these scores. Use it where it doesn't matter who shot them.
pub fn Team.hand_in(self, match_id: Str, scores: [Score]) {
  _ = @captain.send(Server.sheets.save(match_id, @id, @entering(match_id, scores), true))
}

// Hands in the sheet as it stands, once `change` has edited it.
pub fn Team.hand_in_edited(self, match_id: Str, change: fn(edit Entries)) {
  shown = @editor(match_id)
  var typed = copy shown.entries
  change(edit typed)
  _ = @captain.send(Server.sheets.save(match_id, @id, Edit.of(shown.entries, typed), true))
}

// Puts scores such as "Ann 440, Bo 400" on the sheet, as shot on its Monday, and hands it in.
// Anyone who has no line on the form is a newcomer.
pub fn Team.hand_in_by_name(self, match_id: Str, scores: Str) {
  shown = @editor(match_id)
  @hand_in_edited(match_id, it => {
    it.shot_on = shown.days.first()
    for row, entry in scores.split_text(", ").list() {
      (name, some(digits)) = entry.cut_last(' ') else never
      score = Score(digits.to_int() else never)
      id = shown.archers.first_where(archer => archer.name == name)?.id
      if it.lines.find_where(line => line.archer_id == id) is some(i) {
        it.lines[i].score = score
      } else {
        it.newcomers.push(Newcomer { row, name, score })
      }
    }
  })
}

// ## Signing

// Returns the call that signs the sheet as its witness sees it now, to send later.
pub fn Team.signing(self, match_id: Str) -> ExportCall<()> {
  Server.signing.sign(paper_seen_by(@witness, match_id))
}

pub fn Team.sign(self, match_id: Str) { @witness.send(@signing(match_id)) }

pub fn Team.shoot_and_sign(self, match_id: Str, scores: [Score]) {
  @hand_in(match_id, scores)
  @sign(match_id)
}

pub fn Team.shoot_and_sign_by_name(self, match_id: Str, scores: Str) {
  @hand_in_by_name(match_id, scores)
  @sign(match_id)
}

// ## Meeting week after week

// Two clubs, and the season that their next match is put in.
pub data Rivals { mull: Team, skye: Team, season: Text, monday: Date }

pub fn rivals(scoring: Scoring = :handicap) -> Rivals {
  Rivals {
    mull: add_team("Mull"),
    skye: add_team("Skye"),
    season: add_season("Spring", scoring),
    monday: march(1),
  }
}

// They sign in again, since a session doesn't last for six weeks.
pub fn Rivals.next_week(edit self, after: Duration = 168h) {
  move_clock(after)
  @monday = @monday.plus_days(7) else never
  @mull = signed_in_team(@mull.id, "Mull")
  @skye = signed_in_team(@skye.id, "Skye")
}

pub fn Rivals.add_match(self, round: Round = :portsmouth) -> Text {
  signed_in("secretary").send(Server.fixtures.add(@season, @mull.id, @skye.id, round, @monday))
}

// Adds a match in this week, and opens it.
pub fn Rivals.meet(self, mull: Str, skye: Str, round: Round = :portsmouth) -> ignorable Text {
  id = @add_match(round)
  @mull.shoot_and_sign_by_name(id, mull)
  @skye.shoot_and_sign_by_name(id, skye)
  id
}

test "a score that's handed in by name goes to that archer, after another has retired"
    with scenarios {
  play(() => {
    (id, mull, _) = mull_against_skye()
    mull.captain.send(Server.squads.set_retired(mull.id, archer_id(mull, "Mull 1"), true))
    mull.hand_in_by_name(id, "Mull 2 500")
    expect paper_seen_by(mull.witness, id).value.cards.map(it => copy it.name) == ["Mull 2"]
  })
}
