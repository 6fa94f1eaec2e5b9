// The league table.
import extra/data_table
import ../../src/league { TableRow }
import ../../src/standings { Finish }
import ./pennant { ClubLink }

const columns = [
  data_table.column("position", "#", width: 56),
  data_table.column("club.name", "Club", cell_class: "wrap"),
  data_table.column("record.points", "Points"),
  data_table.column("played", "Played"),
  data_table.column("record.won", "Won"),
  data_table.column("record.drawn", "Drawn"),
  data_table.column("record.lost", "Lost"),
  data_table.column("record.walkovers_conceded", "Walkovers conceded"),
  data_table.column("record.scored", "Duel points", sortable: false),
  data_table.column("record.share", "Share"),
  data_table.column("recent", "Form", has_data: false),
]

pub view LeagueTable(rows: List<TableRow>) {
  live table = data_table.table(rows, row => row.club.id, columns, default_sort: "position")

  <data_table.Table table={@table} label="League table" cards={false} class="league-table">
    view cell(row, field) {
      match field {
        "position" => <span class="position" class.leader={row.position == 1 and row.played > 0}>
          "{row.position}"
        </span>
        "club.name" => <ClubCell row={row}/>
        "record.points" => <strong>
          "{row.record.points}" if row.record.adjustment != 0 { "*" }
        </strong>
        "record.scored" => "{row.record.scored}–{row.record.conceded}"
        "record.share" => if row.record.scored + row.record.conceded == 0 {
          "–"
        } else {
          {percent(row.record.share)}
        }
        "recent" => <Form finishes={row.form}/>
        else => "{@table.cell_text(row, field)}"
      }
    }
  </data_table.Table>
  if @table.page_count > 1 { <data_table.Footer table={@table}/> }
}

// A narrow screen has no room for the column of walkovers, so there they go under the club's name.
view ClubCell(row: TableRow) {
  count = row.record.walkovers_conceded

  <ClubLink club={row.club}/>
  if count > 0 {
    <small class="walkovers muted">"{count.with_noun("walkover", "walkovers")} conceded"</small>
  }
}

pub fn percent(tenths: Int) -> Text { "{tenths / 10}.{tenths % 10}%" }

table letter(finish: Finish) -> Str {
  :won   => "W"
  :drawn => "D"
  :lost  => "L"
}

view Form(finishes: [Finish]) {
  <span class="form-guide">
    for i, finish in finishes key i {
      <abbr class="finish-{finish.name}" title={finish.name}>{letter(finish)}</abbr>
    }
  </span>
}
