// The notice board is the only check on a secretary, so what they decide has to be posted there, in
// the same change.
part of state

fn notice_rules(before: State, after: State, edit tx: saved_state.Tx) {
  State { names, places, seasons, fixtures, adjustments, .. } = after
  notice = new_notice(before, after, tx.user_id)

  posts_are_announced = places.all_changes(before.places, (id, old_place, new_place) => {
    place = new_place else return true
    place.post is :applicant
      or not roles.is_secretary(tx.role)
      or (notice is some(text) and names_appointment(after, text, id, old_place, place))
  })

  kept_posts = tx.keeps_rule("a secretary's appointments are posted", posts_are_announced)
  proved require kept_posts

  nobody_is_removed = places.all_changes(before.places, (id, _, new_place) => {
    new_place is not none or id == tx.user_id or not before.is_in_a_club(id)
  })

  nobody_is_renamed = names.all_changes(before.names, (id, was, now) => {
    was is none or now is none or was == now or not before.is_in_a_club(id)
  })

  kept_people = tx.keeps_rule(
    "it's posted when a secretary removes or renames one of a club's people",
    (nobody_is_removed and nobody_is_renamed)
      or notice is not none
      or not roles.is_secretary(tx.role),
  )
  proved require kept_people

  rulings_are_announced = fixtures.all_changes(before.fixtures, (_, was, now) => {
    notice is not none or not is_decision(was, now)
  })

  adjustments_are_announced =
    adjustments.all_changes(before.adjustments, (_, _, _) => notice is not none)
  kept_decisions = tx.keeps_rule(
    "a ruling, a move, a match's removal and an adjustment are posted",
    rulings_are_announced and adjustments_are_announced,
  )
  proved require kept_decisions

  scoring_is_announced = seasons.all_changes(before.seasons, (_, was, now) => {
    notice is not none or was is none or was?.scoring == now?.scoring
  })

  kept_scoring = tx.keeps_rule("a change to a season's scoring is posted", scoring_is_announced)
  proved require kept_scoring
}

// Returns the text of the first notice that this change adds, if it's under the user's own name.
fn new_notice(before: State, after: State, user_id: Str) -> Text? {
  number = before.notices.size() + 1
  if before.notices.has(number) { return none }
  notice = try after.notices.get(number)
  if notice.author == (after.names.get(user_id) else "") { notice.text } else { none }
}

// Anyone can have any name, so a newcomer's notice mustn't read as a clubmate's change of post.
fn names_appointment(db: State, text: Str, person_id: Str, was: Place?, place: Place) -> Bool {
  club = naming.tidy(db.clubs.get(place.club_id)?.name else return false)
  person = db.names.get(person_id) else ""
  if was is some(it) and it.club_id == place.club_id and it.post is not :applicant {
    text == "{person} is now a {place.post.name} of {club}."
  } else {
    text == "{person} was brought into {club} from outside, as a {place.post.name}."
  }
}

// Setting a match isn't one, and nor is proposing another week.
fn is_decision(was: Fixture?, now: Fixture?) -> Bool {
  was?.ruling != now?.ruling or (was is not none and was?.week != now?.week)
}
