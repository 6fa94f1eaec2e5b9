// What the server saves. Rows are held in memory, and each change is synced to a log on disk before
// the reply is sent. rules.stet has the rules that every change has to follow.
part sealed
part rules
part club_rules
part fixture_rules
part sheet_rules
part par_rules
part notice_rules

import time { Date }
import server/members
import server/private_rows { Private }
import server/saved_state
import server/store
import ../share/rounds { Round }
import ./duels { Card, Pars }
import ./naming
import ./roles { Role }

// A form shows the message that follows each `where`.
pub type UserName = Text
  where not it.is_blank() and it.char_count() <= 100, "Enter a name of up to 100 characters."

pub type Name = Text
  where not it.is_blank() and it.char_count() <= 60, "Enter a name of up to 60 characters."

// ## Clubs

// The color of a club's pennant.
pub type Color = red | orange | gold | green | teal | blue | purple | slate

pub data Club { name: Name, island: Name, color: Color }

// An applicant has asked to join, and isn't in the club yet.
pub type Post = applicant | captain | witness | member

pub data Place { club_id: Text, post: Post, email: Text }

pub data PlaceIndexes { club: store.Index<Text> }

pub PlaceIndexes is store.Indexes<Text, Place> {
  fn add_keys(edit self, _user_id: Text, place: Place) { @club.add(place.club_id) }
}

pub data Archer { name: Name, is_retired: Bool = false }

// An archer who is added on a sheet joins the squad at once, so listing them would show who is on
// it. These are the matches that have to open first.
pub data Hold { match_ids: List<Text> }

// Saves take turns, so this keeps one club's from holding up the rest. It counts retired archers.
pub const max_squad = 500

// ## Matches

pub type Scoring = level | handicap

pub data Season { name: Name, scoring: Scoring = :level }

// Another week, which one club has asked for.
pub data Proposal { club_id: Text, week: Date }

// How the secretary has settled a match that wasn't finished. With no walkover, it's called off.
pub data Ruling { walkover_to: Text?, reason: Reason }

// Both clubs shoot at home, so it makes no difference which is first. `week` is a Monday.
pub data Fixture {
  season_id: Text,
  first: Text,
  second: Text,
  round: Round,
  week: Date,
  proposal: Proposal? = none,
  ruling: Ruling? = none,
} where first != second

pub fn Fixture.has_club(self, club_id: Str) -> Bool { club_id == @first or club_id == @second }

pub fn Fixture.rival_of(self, club_id: Str) -> Text {
  if club_id == @first { @second } else { @first }
}

// A booking is a club and a week, and only one match can have it. Calling it off gives it up.
pub data FixtureIndexes { season: store.Index<Text>, booking: store.Index<(Text, Date)> }

pub FixtureIndexes is store.Indexes<Text, Fixture> {
  fn add_keys(edit self, _id: Text, fixture: Fixture) {
    @season.add(fixture.season_id)
    if fixture.ruling is some(ruling) and ruling.walkover_to is none { return }
    @booking.add_unique((fixture.first, fixture.week))
    @booking.add_unique((fixture.second, fixture.week))
  }
}

pub type PointsChange = Int
  where -20 <= it <= 20 and it != 0, "Enter a number from -20 to 20, other than 0."

pub data Adjustment { club_id: Text, points: PointsChange, reason: Reason }

// ## Sheets

pub type Reason = Text
  where not it.is_blank() and it.char_count() <= 300, "Give a reason, in up to 300 characters."

pub type Remarks = Text where it.char_count() <= 300, "Keep that to 300 characters."

// Whose hands a sheet is in.
pub type Step = draft | with_witness | sent_back(Reason)

// `authors` has the id of everyone who has entered anything on it. `moves` is how many times its
// match had moved when a captain last saved it.
pub data Sheet {
  shot_on: Date,
  cards: List<Card>,
  remarks: Remarks,
  authors: Set<Text>,
  step: Step,
  moves: Int = 0,
} where Set.of(cards.map(card => card.archer_id)).size == cards.size

pub data Signature { witness_id: Text, witness: Text, at: Moment }

// Each club's pars for a handicap match. They're saved as it opens, since a change to the time zone
// or the clock could otherwise change its result.
pub data MatchPars { first: Pars, second: Pars }

// ## The notice board

pub data Notice { at: Moment, author: Text, text: Text }

// ## The tables

pub type State {
  // By user id. Show these to others, and not email addresses.
  pub names: store.Table<Text, UserName> = store.Table(),
  pub clubs: store.Table<Text, Club> = store.Table(),  // by id
  // By user id, so nobody is in two clubs.
  pub places: store.Table<Text, Place, store.InMemory, PlaceIndexes> = store.Table(),
  // By club and id. sealed.stet has the only ways to these.
  archers: store.Table<(Text, Text), Archer> = store.Table(),
  holds: store.Table<(Text, Text), Hold> = store.Table(),  // The same goes for these.
  pub has_held_old_archers: Bool = false,                  // See old_squads.stet.
  pub seasons: store.Table<Text, Season> = store.Table(),  // by id
  // by id
  pub fixtures: store.Table<Text, Fixture, store.InMemory, FixtureIndexes> = store.Table(),
  pub moves: store.Table<Text, Int> = store.Table(),  // how many, by match, if it has had any
  pub has_counted_old_moves: Bool = false,            // See old_moves.stet.
  // By match and club. Each is owned by its club, and sealed.stet has the only ways to them.
  sheets: store.Table<(Text, Text), Private<Sheet>> = store.Table(),
  // By match and club. These are apart from the sheets, since everyone may know what's signed.
  pub readonly signatures: store.Table<(Text, Text), Signature> = store.Table(),
  pub pars: store.Table<Text, MatchPars> = store.Table(),  // by match
  // By season, and numbered from 1 in each.
  pub adjustments: store.Table<(Text, Int), Adjustment> = store.Table(),
  pub notices: store.Table<Int, Notice> = store.Table(),  // numbered from 1
}

pub State is store.Tables

pub fn State.is_in_a_club(self, user_id: Str) -> Bool {
  @places.get(user_id) is some(place) and place.post is not :applicant
}

pub fn State.has_captain(self, club_id: Str) -> Bool {
  // The rules and the code both call this, so only this claim would notice a mistake in it.
  claim result == (any id: Text {
    @places.row(id) is some(it) and it.club_id == club_id and it.post is :captain
  })

  @places.all_with_key(it => it.club, club_id).to_list().any(((_, it)) => it.post is :captain)
}

pub fn State.moves_of(self, match_id: Str) -> Int { @moves.get(match_id) else 0 }

pub fn State.is_signed(self, match_id: Str, club_id: Str) -> Bool {
  // The rules and the code both call this, so only this claim would notice a mistake in it.
  claim result == (@signatures.row((match_id, club_id)) is not none)

  @signatures.has((match_id, club_id))
}

// The rules can't see what a witness was shown, so main.stet only lets `signing.sign` call this.
pub fn State.add_signature(edit self, match_id: Str, club_id: Str, signature: Signature) {
  @signatures.insert((match_id, club_id), signature)
}

pub fn State.has_any_signature(self, match_id: Str, fixture: Fixture) -> Bool {
  @is_signed(match_id, fixture.first) or @is_signed(match_id, fixture.second)
}

pub fn State.is_signed_by_both(self, match_id: Str, fixture: Fixture) -> Bool {
  @is_signed(match_id, fixture.first) and @is_signed(match_id, fixture.second)
}

pub fn State.is_finished(self, match_id: Str, fixture: Fixture) -> Bool {
  fixture.ruling is not none or @is_signed_by_both(match_id, fixture)
}

pub fn State.is_handicap(self, fixture: Fixture) -> Bool {
  @seasons.get(fixture.season_id)?.scoring == :handicap
}

pub fn State.has_signature_in(self, season_id: Str) -> Bool {
  // The rules and the code both call this, so only this claim would notice a mistake in it.
  claim result == (any id: Text {
    @fixtures.row(id) is some(it)
      and it.season_id == season_id
      and (@is_signed(id, it.first) or @is_signed(id, it.second))
  })

  fixtures = @fixtures.all_with_key(it => it.season, season_id).to_list()
  fixtures.any(((id, it)) => @has_any_signature(id, it))
}

pub const database = saved_state.Database<State>.new()

// Users sign in with an email address that they've shown is theirs. Their session is in a cookie.
pub const store_options: saved_state.Options = saved_state.Options {
  members: members.Options {
    token_transport: :cookie,
    names: :confirmed_emails,
    // So that a secretary who leaves can be removed by another.
    top_role: Role.secretary.rank(),
  },
}
