// One archer's opened scores, from every season.
import extra/data_table
import ../../src/archers { Shoot }
import ./dates
import ./layout { Layout }
import ./pennant { ClubLink }

const columns = [
  data_table.column("week", "Week"),
  data_table.column("rival.name", "Against", cell_class: "wrap"),
  data_table.column("round", "Round"),
  data_table.column("score", "Score"),
  data_table.column("points", "Duel points"),
]

view ArcherScreen(club_id: Text, id: Text) at "/archers/{club_id}/{id}" in Layout {
  live page = await Server.archers.one(club_id, id)
  live table = data_table.table(@page.shoots, it => it.match_id, columns, default_sort: "-week")

  <title>{@page.name}</title>
  <header>
    <hgroup class="archer"><h1>{@page.name}</h1><p><ClubLink club={@page.club}/></p></hgroup>
  </header>
  <dl class="stats rounds">
    for record in @page.rounds key record.round {
      <div>
        <dt>{record.round.title}</dt>
        <dd>"Par {record.par}"</dd>
        <dd>"Best {record.best}"</dd>
      </div>
    }
  </dl>
  <p class="muted">
    "A par is the middle one of the last five scores on a round, which are marked below. A handicap match only uses those that had opened before its week began."
  </p>
  <data_table.Table table={@table} label="Scores" class="shoots">
    view cell(shoot, field) {
      match field {
        "week" => <a href="/matches/{shoot.match_id}">
          "{dates.week_text(shoot.week)}, {shoot.week.year}"
        </a>
        "round" => "{shoot.round.title}"
        "score" => <ScoreCell shoot={shoot}/>
        "points" => if shoot.points is some(points) { "{points}" } else { "Also shot" }
        else => "{@table.cell_text(shoot, field)}"
      }
    }
  </data_table.Table>
  if @table.page_count > 1 { <data_table.Footer table={@table}/> }
}

view ScoreCell(shoot: Shoot) {
  if shoot.is_in_par { <span class="badge">"Used for par"</span> " " }
  <strong>"{shoot.score}"</strong>
}
