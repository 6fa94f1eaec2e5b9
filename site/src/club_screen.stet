// One club. Its members see more of it than everyone else does.
import locale
import widgets/dialog
import ../../src/clubs { ClubPage }
import ../../src/matches
import ../../src/posts
import ./club_forms { AppointDialog, EditClubDialog }
import ./club_people { ClubPeople }
import ./club_squad { ClubSquad }
import ./layout { Layout }
import ./match_list { MatchList }
import ./pennant { Pennant }

view ClubScreen(id: Text) at "/clubs/{id}" in Layout {
  live page = await Server.clubs.one(id)
  live seasons = await Server.matches.of_club(id)
  var is_editing = false
  var is_appointing = false

  <title>{@page.club.name}</title>
  <header>
    <div class="club-card">
      <Pennant club={@page.club}/>
      <hgroup><h1>{@page.club.name}</h1><p>{@page.club.island}</p></hgroup>
    </div>
    <div class="row">
      if @page.may_oversee {
        <button on.click={@is_editing = true}>"Edit details"</button>
      }
      if @page.may_appoint {
        <button on.click={@is_appointing = true}>"Appoint someone"</button>
      }
      <JoinOrLeave page={@page}/>
    </div>
  </header>
  if @page.my_post == :applicant {
    decider = if @page.captains.is_empty() { "The secretary" } else { "A captain" }
    <p class="alert">"You've asked to join. {decider} will let you in."</p>
  }
  <dl class="officers">
    <Officers title="Captain" names={@page.captains}/>
    <Officers title="Witness" names={@page.witnesses}/>
  </dl>
  <div class="columns club-lists">
    if @page.may_see_squad {
      <section>
        <h2>"Squad"</h2>
        <ClubSquad club_id={id} may_change={@page.may_keep_squad}/>
      </section>
    }
    if @page.may_see_people {
      <section>
        <h2>"People"</h2>
        <ClubPeople club_id={id}/>
      </section>
    }
  </div>
  <section class="club-matches">
    <h2>"Matches"</h2>
    if @seasons.is_empty() { <p class="empty">"This club has no matches yet."</p> }
    for season in @seasons {
      <h3>{season.name}</h3>
      <MatchList matches={season.matches}/>
    }
  </section>
  if @is_editing {
    <EditClubDialog club={@page.club} on.close={@is_editing = false}/>
  }
  if @is_appointing {
    <AppointDialog club={@page.club} on.close={@is_appointing = false}/>
  }
}

view Officers(title: Str, names: [Text]) {
  <div>
    <dt>{title}</dt>
    <dd class.warning={names.is_empty()}>
      if names.is_empty() { "Not appointed yet" } else { {locale.list(names)} }
    </dd>
  </div>
}

view JoinOrLeave(page: ClubPage) {
  action leave() {
    skip if running

    detail = "To come back, you'd have to be let in again."
    if await dialog.confirm(
      "Leave {page.club.name}?",
      detail,
      accept: "Leave",
      is_destructive: true,
    ) {
      await Server.posts.leave(page.club.id)
    }
  }

  match page.my_post {
    some(:applicant) => <button on.click={await Server.posts.leave(page.club.id)}>
      "Withdraw request"
    </button>
    some(_) => <button on.click={leave()}>"Leave club"</button>
    none => if page.may_join {
      <button
        class.primary={not page.may_oversee}
        on.click={await Server.posts.ask_to_join(page.club.id)}
      >
        "Ask to join"
      </button>
    }
  }
}
