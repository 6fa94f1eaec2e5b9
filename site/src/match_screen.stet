// One match, from the week before it's shot to its result.
import ../../src/account
import ../../src/matches
import ../../src/squad_lists
import ./dates
import ./duel_list { Duels }
import ./handicap_note { HandicapNote }
import ./layout { Layout }
import ./match_oversight { OversightMenu }
import ./match_week { ProposalNotice, ProposeButton }
import ./own_sheet { OwnSheetCard }
import ./scoreboard { Scoreboard }
import ./squad_columns { SquadColumns }

view MatchScreen(id: Text) at "/matches/{id}" in Layout {
  live page = await Server.matches.one(id)
  live squads = await Server.squad_lists.of_match(id)
  live me = await Server.account.me()
  live fixture = @page.summary
  live title = "{@fixture.first.club.name} v {@fixture.second.club.name}"

  <title>{@title}</title>
  <header>
    <hgroup>
      <h1>"{@fixture.round.title}, {dates.week_text(@fixture.week)}"</h1>
      <p>
        <a href="/matches?season={@page.season.id}">{@page.season.name}</a>
        " · {@fixture.round.course}, out of {@fixture.round.max_score}"
      </p>
    </hgroup>
    <div class="row">
      if @page.is_captain and @page.can_move { <ProposeButton page={@page}/> }
      if @page.may_oversee and @page.opened is none { <OversightMenu page={@page}/> }
    </div>
  </header>
  <ProposalNotice page={@page}/>
  <Scoreboard fixture={@fixture}/>
  <HandicapNote season={@page.season}/>
  if @page.terms.ruling is some(ruling) {
    <p class="alert">"The secretary's ruling: {ruling.reason}"</p>
  }
  if @page.opened is some(opened) {
    <Duels fixture={@fixture} opened={opened} shows_pars={@page.season.scoring is :handicap}/>
  } else if @page.my_club is some(club_id) {
    <OwnSheetCard fixture={@fixture} club_id={club_id} key={club_id}/>
  } else if @page.terms.ruling is none {
    <div class="empty">
      <p>"Each club shoots at home. The duels appear here once both sheets are signed."</p>
      if @me is none {
        <a class="button" href="/sign-in?for_match={id}">"Sign in to see your club's sheet"</a>
      }
    </div>
  }
  if @squads is some(lists) {
    <SquadColumns lists={lists} is_upcoming={@fixture.stage is :upcoming}/>
  }
}
