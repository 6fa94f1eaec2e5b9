// Every archer's season.
import extra/data_table { DataTable }
import ../../src/archers
import ../../src/seasons
import ./layout { Layout }
import ./league_table { percent }
import ./pennant { ClubLink }
import ./season_picker { SeasonPicker }

const columns = [
  data_table.column("name", "Archer"),
  data_table.column("club.name", "Club", filter: true),
  data_table.column("points", "Duel points", searchable: false),
  data_table.column("won", "Won", cell_class: "wide-only", searchable: false),
  data_table.column("tied", "Tied", cell_class: "wide-only", searchable: false),
  data_table.column("lost", "Lost", cell_class: "wide-only", searchable: false),
  data_table.column("shot", "Rounds", searchable: false),
  data_table.column("average", "Average", searchable: false),
  data_table.column("best", "Best", cell_class: "wide-only", searchable: false),
]

view ArchersScreen(edit season: Text? = none) at "/archers" in Layout {
  live all_seasons = await Server.seasons.list(@season)
  live rows = await Server.archers.list(@season)
  live table = data_table.table(@rows, row => row.id, columns, default_sort: "-points,-average")

  <title>"Archers"</title>
  <header>
    <hgroup>
      <h1>"Archers"</h1>
      <p>
        "Averages are a part of each round's maximum, and include scores that didn't make the duels."
      </p>
    </hgroup>
    <SeasonPicker seasons={@all_seasons} season={edit @season}/>
  </header>
  <DataTable
    table={@table}
    label="Archers"
    empty="Archers are listed once one of their matches has opened."
    class="archers"
  >
    view cell(row, field) {
      match field {
        "name" => <a href="/archers/{row.club.id}/{row.id}">{row.name}</a>
        "club.name" => <ClubLink club={row.club}/>
        "points" => <strong>"{row.points}"</strong>
        "average" => "{percent(row.average)}"
        "best" => "{percent(row.best)}"
        else => "{@table.cell_text(row, field)}"
      }
    }
  </DataTable>
}
