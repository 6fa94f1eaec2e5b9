// Who belongs to each club, and in what post.
import calls { Seen }
import extra/text_order
import server/backend { Tx, User }
import ./access
import ./access { Viewer }
import ./account
import ./alerts
import ./clubs
import ./notices
import ./state { Place, Post, State }

// A person's post, as whoever changes it was shown.
pub data Holder { key id: Text, club_id: Text, post: Post }

// Those who let people in get the address, since anyone can join under any name.
pub data Clubmate {
  holder: Holder,
  name: Text,
  email: Text?,
  may_remove: Bool,
  may_give_post: Bool,
}

// The posts that can be given to someone.
pub type GivenPost = Post where it is not :applicant, "Choose a post."

// Those who are waiting come first, and then the captains.
export query in_club(user: User, db: State, club_id: Text) -> List<Clubmate> {
  // Only the club's captains and the secretary are given an email address.
  claim if succeeds {
    every mate in result {
      mate.email is none or access.viewer(db, user).may(:manage_people, club_id)
    }
  }

  viewer = access.viewer(db, user)
  viewer.permit(:see_people, club_id)
  is_manager = viewer.may(:manage_people, club_id)
  may_let_in = access.may_bring_in(db, viewer, club_id)
  db.places
    .all_with_key(it => it.club, club_id)
    .to_list()
    .map(((id, place)) => Clubmate {
      holder: Holder { id, club_id, post: place.post },
      name: account.name_of(db, id),
      email: if is_manager { place.email } else { none },
      may_remove: viewer.may_set_post(id, club_id),
      may_give_post: viewer.may_set_post(id, club_id)
        and (may_let_in or place.post is not :applicant),
    })
    .sorted_by(mate => (Int(mate.holder.post), text_order.sort_key(mate.name)))
}

export mutation ask_to_join(user: User, edit db: State, edit tx: Tx, club_id: Text) {
  _ = clubs.badge(db, club_id)
  if db.places.get(user.id) is some(place) {
    name = clubs.badge(db, place.club_id).name
    fail calls.invalid("You can only be in one club, and you've already chosen {name}.")
  }

  db.places.put(user.id, Place { club_id, post: :applicant, email: email_of(tx, user.id) })
}

// This also withdraws a request to join.
export mutation leave(user: User, edit db: State, club_id: Text) {
  if db.places.get(user.id)?.club_id == club_id { db.places.remove(user.id) }
}

export mutation set(user: User, edit db: State, edit tx: Tx, seen: Seen<Holder>, post: GivenPost) {
  viewer = access.viewer(db, user)
  place = place_to_change(db, viewer, seen)
  if place.post is :applicant { access.permit_bringing_in(db, viewer, place.club_id) }
  db.places.put(seen.value.id, Place { ..place, post })
  if viewer.is_secretary {
    announce(edit db, edit tx, seen.value.id, place, was: place.post, now: post)
  }
}

export mutation remove(user: User, edit db: State, edit tx: Tx, seen: Seen<Holder>) {
  viewer = access.viewer(db, user)
  _ = place_to_change(db, viewer, seen)
  if viewer.is_secretary {
    remove_in_public(edit db, edit tx, seen.value.id)
  } else {
    db.places.remove(seen.value.id)
  }
}

// This is how a secretary ends someone's post, if they have one, or their request to join.
pub fn remove_in_public(edit db: State, edit tx: Tx, person_id: Str) {
  place = db.places.get(person_id) else return
  db.places.remove(person_id)
  if place.post is not :applicant {
    announce(edit db, edit tx, person_id, place, was: place.post, now: none)
  }
}

// Gives a post to someone who hasn't asked to join, such as a new club's first captain.
export mutation appoint(
  user: User,
  edit db: State,
  edit tx: Tx,
  club_id: Text,
  person_id: Text,
  post: GivenPost,
) {
  viewer = access.viewer(db, user)
  viewer.permit(:appoint, club_id)
  viewer.permit_setting_post(person_id, club_id)
  access.permit_bringing_in(db, viewer, club_id)
  _ = clubs.badge(db, club_id)
  if db.places.has(person_id) { fail calls.invalid("They've already chosen a club.") }
  if tx.members.get(person_id)?.disabled == true { fail calls.invalid("That account is disabled.") }
  place = Place { club_id, post, email: email_of(tx, person_id) }
  db.places.put(person_id, place)
  announce(edit db, edit tx, person_id, place, was: none, now: post)
}

fn place_to_change(db: State, viewer: Viewer, seen: Seen<Holder>) -> Place {
  Holder { id, club_id, .. } = seen.value
  viewer.permit_setting_post(id, club_id)
  if db.places.get(id) is some(place) and place.club_id == club_id {
    seen.check_unchanged(Holder { id, club_id, post: place.post })
    return place
  }

  fail calls.not_found("They've left the club.")
}

fn email_of(tx: Tx, person_id: Str) -> Text {
  tx.members.get(person_id)?.name else fail calls.not_found("There's no such account.")
}

// A secretary can change who sees a club's sheets, so they always do it in public. The club is
// also mailed at each step by which they could get past its captains, or leave nobody to tell.
fn announce(edit db: State, edit tx: Tx, person_id: Str, place: Place, was: Post?, now: Post?) {
  (person, club) = (account.name_of(db, person_id), clubs.badge(db, place.club_id))
  is_brought_in = was is none or was == :applicant
  notice = match now {
    some(post) if is_brought_in =>
      "{person} was brought into {club.name} from outside, as a {post.name}."
    some(post) => "{person} is now a {post.name} of {club.name}."
    none => "{person} was removed from {club.name}."
  }

  notices.post(edit db, tx, notice)
  if is_brought_in {
    // Anyone can have any name, so the club needs the address. The public board mustn't have it.
    alerts.tell_club(db, edit tx, place, "{notice} Their address is {place.email}.")
  } else if now is none or (was == :captain and now != :captain) {
    alerts.tell_club(db, edit tx, place, notice)
  }
}
