// The front page: the table, and the matches that people are asking about.
import router
import ../../src/account
import ../../src/adjustments
import ../../src/agenda
import ../../src/league
import ../../src/matches
import ../../src/seasons
import ./adjustments_note { AdjustButton, AdjustmentList }
import ./agenda_card { AgendaCard }
import ./handicap_note { HandicapNote }
import ./layout { Layout }
import ./league_table { LeagueTable }
import ./match_list { MatchList }
import ./scoreboard { Island }
import ./season_picker { SeasonPicker }

const matches_shown = 4

view LeagueScreen(edit season: Text? = none) at "/" in Layout {
  live all_seasons = await Server.seasons.list(@season)
  live rows = await Server.league.table(@season)
  live all_matches = await Server.matches.list(@season)
  live adjusted = await Server.adjustments.list(@season)
  live me = await Server.account.me()
  live tasks = await Server.agenda.mine()
  live to_come = @all_matches.filter(it => it.stage is :overdue | :shooting | :upcoming)
  live results = @all_matches.filter(it => it.stage is :played | :walkover).reversed()

  <header class="masthead">
    <div class="archipelago">
      <Island color={:gold}/><Island color={:red}/><Island color={:blue}/>
    </div>
    <hgroup>
      <h1>{@all_seasons.shown?.name else "Archery Between Islands"}</h1>
      <p>"Shot at home, sealed by a witness, and opened together."</p>
    </hgroup>
    <SeasonPicker seasons={@all_seasons} season={edit @season}/>
  </header>
  <AgendaCard tasks={@tasks}/>
  <HandicapNote season={@all_seasons.shown}/>
  if @rows.is_empty() {
    <p class="empty">"The table will be here once the secretary has set some matches."</p>
  } else {
    <div class="stack">
      <LeagueTable rows={@rows}/>
      <AdjustmentList adjustments={@adjusted}/>
      <div class="row">
        <p class="muted table-key">
          "A win is two points and a draw is one. Clubs are ranked by points, then by fewer walkovers conceded, and then by their share of the duel points, so a bigger squad earns nothing by shooting more duels."
        </p>
        if @me?.is_secretary == true and @all_seasons.shown is some(shown) {
          <AdjustButton
            season_id={shown.id}
            clubs={@rows.map(row => copy row.club)}
            key={shown.id}
          />
        }
      </div>
    </div>
    <div class="columns">
      <FewMatches title="Still to finish" matches={@to_come} empty="Every match has been settled."/>
      <FewMatches title="Latest results" matches={@results} empty="No match has opened yet."/>
    </div>
  }
  <HowItWorks/>
}

view FewMatches(title: Str, matches: [matches.Match], empty: Str) {
  <section aria-label={title}>
    <h2>{title}</h2>
    if matches.is_empty() {
      <p class="empty">{empty}</p>
    } else {
      <MatchList matches={matches[..min(matches.size, matches_shown)]}/>
    }
    if matches.size > matches_shown {
      <a href={router.with_current_query("/matches")}>"{matches.size - matches_shown} more"</a>
    }
  </section>
}

view HowItWorks() {
  <section>
    <h2>"How a match works"</h2>
    <ol class="how-it-works">
      <li>
        <strong>"Shoot at home"</strong>
        "Both clubs shoot the same round, on any day of the agreed week."
      </li>
      <li>
        <strong>"Sign and seal"</strong>
        "The captain enters the scores and a local witness signs. Nobody outside the club can look."
      </li>
      <li>
        <strong>"Open together"</strong>
        "When both are signed, each club counts as many top scores as the smaller squad has."
      </li>
      <li>
        <strong>"Best against best"</strong>
        "Each duel is worth two points, or one each for a tie. Most points wins the match."
      </li>
    </ol>
  </section>
}
