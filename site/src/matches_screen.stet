// A season's matches, week by week.
import calls
import widgets/dialog
import widgets/menus
import ../../src/account
import ../../src/clubs
import ../../src/matches
import ../../src/rulings
import ../../src/seasons
import ./dates
import ./handicap_note { HandicapNote }
import ./layout { Layout }
import ./match_list { MatchList }
import ./season_forms {
  DrawDialog, NewMatchDialog, NewSeasonDialog, RenameSeasonDialog, ScoringDialog,
}
import ./season_picker { SeasonPicker }

view MatchesScreen(edit season: Text? = none) at "/matches" in Layout {
  live all_seasons = await Server.seasons.list(@season)
  live all_matches = await Server.matches.list(@season)
  live me = await Server.account.me()
  live upcoming = @all_matches.filter(it => it.stage is :upcoming).map(it => copy it.id)
  live weeks = Set.of(@all_matches.map(it => it.week))

  <title>"Matches"</title>
  <header>
    <hgroup><h1>"Matches"</h1><p>{@all_seasons.shown?.name else "No season yet"}</p></hgroup>
    <div class="row">
      <SeasonPicker seasons={@all_seasons} season={edit @season}/>
      if @me?.is_secretary == true {
        <Planning
          season={@all_seasons.shown}
          upcoming={@upcoming}
          key={@all_seasons.shown?.id else ""}
        />
      }
    </div>
  </header>
  <HandicapNote season={@all_seasons.shown}/>
  if @all_matches.is_empty() {
    <p class="empty">"The secretary hasn't set any matches yet."</p>
  }
  for week in @weeks key week {
    <div class="week">
      <h2><span>{dates.week_text(week)}</span> <small>"{week.year}"</small></h2>
      <MatchList matches={@all_matches.filter(it => it.week == week)} shows_weeks={false}/>
    </div>
  }
}

type Plan = new_season | rename_season | scoring | new_match | draw

view Planning(season: seasons.Season?, upcoming: List<Text>) {
  live all_clubs = Server.clubs.list()
  live decision = calls.deciding_on(upcoming)
  var open: Plan? = none

  action clear(season_id: Text) {
    skip if running

    question = "Remove {upcoming.size.with_noun("upcoming match", "upcoming matches")}?"
    detail = "Matches whose week has begun are kept."
    if await dialog.confirm(question, detail, accept: "Remove", is_destructive: true) {
      await Server.rulings.clear_upcoming(season_id, @decision.seen)
    }
  }

  if season is some(shown) {
    <menus.Menu>
      view label() { "Seasons" }
      <menus.MenuItem on.click={@open = :new_season}>"Start a new season"</menus.MenuItem>
      <menus.MenuItem on.click={@open = :rename_season}>"Rename {shown.name}"</menus.MenuItem>
      <menus.MenuItem on.click={@open = :scoring}>"Change scoring"</menus.MenuItem>
      if not upcoming.is_empty() {
        <menus.MenuItem on.click={clear(shown.id)}>"Clear upcoming matches"</menus.MenuItem>
      }
    </menus.Menu>
    <button on.click={@open = :new_match}>"Add a match"</button>
    <button class="primary" on.click={@open = :draw}>"Draw fixtures"</button>
    if @open == :rename_season {
      <RenameSeasonDialog season={shown} on.close={@open = none}/>
    }
    if @open == :scoring { <ScoringDialog season={shown} on.close={@open = none}/> }
    if @open == :draw and @all_clubs is some(choices) {
      <DrawDialog season={shown} clubs={choices} on.close={@open = none}/>
    }
    if @open == :new_match and @all_clubs is some(choices) {
      <NewMatchDialog season={shown} clubs={choices} on.close={@open = none}/>
    }
  } else {
    <button class="primary" on.click={@open = :new_season}>"Start a season"</button>
  }
  if @open == :new_season { <NewSeasonDialog on.close={@open = none}/> }
}
