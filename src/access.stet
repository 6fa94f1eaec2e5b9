// Who may see and do what. Queries and mutations ask these functions, and don't test the user
// themselves.
import calls
import server/backend { User }
import ./roles
import ./roles { Role }
import ./state { Archer, Fixture, Post, Sheet, State }

// Who is asking. Only this module can make one, so nobody can ask as someone else. A visitor's id
// is "".
pub check Viewer {
  pub readonly id: Text,
  pub readonly is_secretary: Bool,
  pub readonly place: state.Place?,
}

pub fn viewer(db: State, user: User?) -> Viewer {
  claim if user is some(it) {
    result.id == it.id
      and result.place == db.places.row(it.id)
      and result.is_secretary == (it.role >= Role.secretary.rank())
  } else {
    result.place is none and not result.is_secretary
  }

  User { id, role, .. } = user else return Viewer { id: "", is_secretary: false, place: none }
  Viewer { id, is_secretary: roles.is_secretary(role), place: db.places.get(id) }
}

pub fn Viewer.post_in(self, club_id: Str) -> Post? {
  if @place is some(place) and place.club_id == club_id { place.post } else { none }
}

spec fn Viewer.is_inside(self, club_id: Str) -> Bool {
  @place is some(place) and place.club_id == club_id and place.post is not :applicant
}

spec fn Viewer.holds(self, post: Post, club_id: Str) -> Bool {
  @place is some(place) and place.club_id == club_id and place.post == post
}

// What someone may do in one club.
pub type Action =
  | see_people
  | manage_people
  | appoint
  | see_squad
  | keep_squad
  | see_sheets
  | enter_scores
  | witness_sheet

table post_allows(post: Post, action: Action) -> Bool {
  _          | :appoint                                 => false
  :applicant | _                                        => false
  _          | :see_people or :see_squad or :see_sheets => true
  :witness   | :witness_sheet                           => true
  _          | :witness_sheet                           => false
  :captain   | _                                        => true
  _          | _                                        => false
}

// The secretary oversees who is in a club, and otherwise is outside it like anyone else.
table secretary_may(action: Action) -> Bool {
  :see_people or :manage_people or :appoint => true
  else                                      => false
}

table refusal(action: Action) -> Str {
  :see_people    => "Only this club's members can see its people."
  :manage_people => "Only this club's captain or the secretary can do that."
  :appoint       => "Only the secretary can appoint someone who hasn't asked to join."
  :see_squad     => "Only this club's members can see its squad."
  :keep_squad    => "Only this club's captain can change its squad."
  :see_sheets    => "Only this club's members can see its sheet until both are signed."
  :enter_scores  => "Only this club's captain can enter its scores."
  :witness_sheet => "Only this club's witness can sign its sheet or send it back."
}

pub fn Viewer.may(self, action: Action, club_id: Str) -> Bool {
  // This is NOTES.md's list of who may do what, by action and not by post.
  claim result == match action {
    :see_sheets | :see_squad => @is_inside(club_id)
    :enter_scores | :keep_squad => @holds(:captain, club_id)
    :witness_sheet => @holds(:witness, club_id)
    :see_people => @is_inside(club_id) or @is_secretary
    :manage_people => @holds(:captain, club_id) or @is_secretary
    :appoint => @is_secretary
  }

  (@post_in(club_id) is some(post) and post_allows(post, action))
    or (@is_secretary and secretary_may(action))
}

pub fn Viewer.permit(self, action: Action, club_id: Str) {
  claim succeeds == @may(action, club_id)

  if not @may(action, club_id) { fail calls.forbidden(refusal(action)) }
}

// Nobody sets their own post. Otherwise a secretary could let themselves in to read a club's sheet.
pub fn Viewer.may_set_post(self, person_id: Str, club_id: Str) -> Bool {
  @may(:manage_people, club_id) and person_id != @id
}

pub fn Viewer.permit_setting_post(self, person_id: Str, club_id: Str) {
  @permit(:manage_people, club_id)
  if not @may_set_post(person_id, club_id) {
    fail calls.forbidden("Nobody can give themselves a post. Ask a captain or another secretary.")
  }
}

// Whoever is brought in can read the club's sealed sheets, so that's up to its captains if it has
// any.
pub fn may_bring_in(db: State, viewer: Viewer, club_id: Str) -> Bool {
  claim result
    == if db.has_captain(club_id) {
      viewer.holds(:captain, club_id)
    } else {
      viewer.may(:manage_people, club_id)
    }

  viewer.post_in(club_id) == :captain or (viewer.is_secretary and not db.has_captain(club_id))
}

pub fn permit_bringing_in(db: State, viewer: Viewer, club_id: Str) {
  if not may_bring_in(db, viewer, club_id) {
    fail calls.forbidden("This club has a captain, who decides who joins.")
  }
}

// ## Matches and sheets

// Returns the viewer's club, if it's in this match.
pub fn Viewer.side_in(self, fixture: Fixture) -> Text? {
  club_id = (try @place).club_id
  if fixture.has_club(club_id) and @may(:see_sheets, club_id) { club_id } else { none }
}

pub fn Viewer.captained_side(self, fixture: Fixture) -> Text? {
  club_id = try @side_in(fixture)
  if @post_in(club_id) == :captain { club_id } else { none }
}

pub fn Viewer.may_sign(self, club_id: Str, sheet: Sheet) -> Bool {
  @may(:witness_sheet, club_id) and not sheet.authors.has(@id)
}

// Returns none if the club hasn't begun its sheet.
pub fn own_sheet(db: State, viewer: Viewer, match_id: Str, club_id: Str) -> Sheet? {
  // It's refused to everyone who hasn't been let into the club, and to nobody else.
  claim succeeds == viewer.is_inside(club_id)
  claim if succeeds { identical(result, db.sheet(match_id, club_id)) }

  // Nor is a sheet read for them, so the refusal can't depend on one.
  claim before State.read_sheet(_, _, owner) { viewer.is_inside(owner) }

  viewer.permit(:see_sheets, club_id)
  db.read_sheet(match_id, club_id)
}

// Returns the archers with their ids.
pub fn own_squad(db: State, viewer: Viewer, club_id: Str) -> List<(Text, Archer)> {
  claim succeeds == viewer.is_inside(club_id)
  claim before State.read_squad(_, owner) { viewer.is_inside(owner) }

  viewer.permit(:see_squad, club_id)
  db.read_squad(club_id)
}

pub spec fn has_opened(db: State, match_id: Str) -> Bool {
  db.fixtures.row(match_id) is some(it)
    and db.signatures.row((match_id, it.first)) is not none
    and db.signatures.row((match_id, it.second)) is not none
}

pub spec fn signed_sheets(db: State, match_id: Str) -> (Sheet, Sheet)? {
  if not has_opened(db, match_id) { return none }
  fixture = try db.fixtures.row(match_id)
  (try db.sheet(match_id, fixture.first), try db.sheet(match_id, fixture.second))
}

// Returns the first club's sheet and the second's, which anyone may see once both are signed.
pub fn opened_sheets(db: State, match_id: Str) -> (Sheet, Sheet)? {
  claim identical(result, signed_sheets(db, match_id))

  // No sheet is read until its match has opened.
  claim before State.read_sheet(_, id, _) { has_opened(db, id) }

  fixture = try db.fixtures.get(match_id)
  if not db.is_signed_by_both(match_id, fixture) { return none }
  (try db.read_sheet(match_id, fixture.first), try db.read_sheet(match_id, fixture.second))
}
