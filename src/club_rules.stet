// The rules about clubs, their people and their squads.
part of state

fn club_rules(before: State, after: State, edit tx: saved_state.Tx) {
  State { clubs, places, archers, holds, .. } = after
  is_secretary = roles.is_secretary(tx.role)

  clubs_are_kept =
    clubs.all_changes(before.clubs, (_, _, club) => { is_secretary and club is not none })
  kept_clubs = tx.keeps_rule("only a secretary edits clubs, and none is removed", clubs_are_kept)
  proved require kept_clubs

  posts_are_given = places.all_changes(before.places, (id, old_place, new_place) => {
    if id == tx.user_id { return new_place is none or new_place?.post == :applicant }
    if is_secretary { return true }
    club_id = old_place?.club_id else return false
    before.has_post(tx.user_id, club_id, :captain)
      and (new_place is none or new_place?.club_id == club_id)
  })

  kept_posts = tx.keeps_rule(
    "a post is given by that club's captain or a secretary, and never to themselves",
    posts_are_given,
  )
  proved require kept_posts

  captains_decide = places.all_changes(before.places, (_, old_place, new_place) => {
    place = new_place else return true
    place.post is :applicant
      or (old_place is some(was) and was.club_id == place.club_id and was.post is not :applicant)
      or before.has_post(tx.user_id, place.club_id, :captain)
      or not before.has_captain(place.club_id)
  })

  kept_doors =
    tx.keeps_rule("while a club has a captain, only its captains bring anyone in", captains_decide)
  proved require kept_doors

  squads_are_own = archers.all_changes(before.archers, (key, _, _) => {
    before.has_post(tx.user_id, key.0, :captain)
  })

  kept_squads = tx.keeps_rule("only its captain changes a club's squad", squads_are_own)
  proved require kept_squads

  is_upgrade = after.has_held_old_archers and not before.has_held_old_archers
  holds_stand = holds.all_changes(before.holds, (key, was, _) => {
    was is none and (before.has_post(tx.user_id, key.0, :captain) or is_upgrade)
  })

  kept_holds = tx.keeps_rule(
    "only its captain holds a club's archer back, and that's never undone",
    holds_stand,
  )
  proved require kept_holds

  squads_fit = archers.all_changes(before.archers, (key, old_archer, _) => {
    old_archer is not none or archers.count_under(key.0) <= max_squad
  })

  tx.guard_rule("a squad doesn't grow past its limit", squads_fit)

  names_are_tidy = archers.all_new_values(before.archers, it => it.name, name => is_tidy(name))
    and clubs.all_new_values(before.clubs, it => it.name, name => is_tidy(name))
  tx.guard_rule("an archer's or a club's name is saved with no stray spaces", names_are_tidy)
}

fn is_tidy(name: Str) -> Bool {
  for c in name.chars {
    if c.is_space() and c != ' ' { return false }
  }

  not " {name} ".contains("  ")
}

fn State.has_post(self, user_id: Str, club_id: Str, post: Post) -> Bool {
  @places.get(user_id) is some(place) and place.club_id == club_id and place.post == post
}
