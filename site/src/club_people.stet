// A club's people, as its members and the secretary see them.
import avatar { Avatar }
import calls
import widgets/dialog
import widgets/menus
import ../../src/posts { Clubmate, GivenPost }

const given_posts: List<GivenPost> = [:captain, :witness, :member]

pub view ClubPeople(club_id: Text) {
  live clubmates = Server.posts.in_club(club_id)

  everyone = @clubmates else return

  if everyone.is_empty() { <p class="empty">"Nobody has joined yet."</p> }
  <ul class="list people">
    for mate in everyone key mate.holder.id { <ClubmateRow mate={mate}/> }
  </ul>
}

view ClubmateRow(mate: Clubmate) {
  live post = mate.holder.post
  live decision = calls.deciding_on(mate.holder)

  action remove() {
    skip if running

    detail = "They'll no longer see the club's sheets."
    if await dialog.confirm("Remove {mate.name}?", detail, accept: "Remove", is_destructive: true) {
      await Server.posts.remove(@decision.seen)
    }
  }

  <li>
    <Avatar name={mate.name}/>
    <strong>{mate.name}</strong>
    if mate.email is some(email) { <small class="address muted">{email}</small> }
    <span
      class="badge"
      class.warning={@post is :applicant}
      class.primary={@post is :captain | :witness}
    >
      if @post is :applicant { "asks to join" } else { {@post.name} }
    </span>
    if mate.may_remove {
      <menus.Menu class="small" aria-label="Change {mate.name}'s post">
        view label() {
          if @post is :applicant { "Answer" } else { "Change" }
        }
        for given in given_posts if mate.may_give_post and given != @post key given {
          <menus.MenuItem on.click={await Server.posts.set(@decision.seen, given)}>
            if @post is :applicant { "Let in as a {given.name}" } else { "Make a {given.name}" }
          </menus.MenuItem>
        }
        if @post is :applicant {
          <menus.MenuItem on.click={await Server.posts.remove(@decision.seen)}>
            "Turn down"
          </menus.MenuItem>
        } else {
          <menus.MenuItem on.click={remove()}>"Remove from the club"</menus.MenuItem>
        }
      </menus.Menu>
    }
  </li>
}
