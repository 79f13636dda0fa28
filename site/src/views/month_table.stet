// The projection as numbers, to read, sort or take to a spreadsheet.
import browser
import csv
import fields
import extra/data_table { column }
import ../rules/board { Board }
import ../rules/calendar { Month, month_text, year_month }
import ../rules/supply { outlook }
import ../state/clock

data Row {
  town_id: Int,
  town: Text,
  month: Month,
  new_lots: Int,
  available: Int,
  sold: Int,
  short: Int,
}

Row is fields.Fields

fn rows_of(board: Board, now: Month, end: Month) -> List<Row> {
  board.towns.flat_map(town => outlook(town, board.parcels, now, end).map(it => Row {
    town_id: town.id,
    town: town.name,
    month: it.month,
    new_lots: it.new_lots,
    available: it.available,
    sold: it.sold,
    short: it.short,
  }))
}

const columns = [
  column("town", "Town", filter: true),
  column("month", "Month"),
  column("new_lots", "New lots", numeric: true),
  column("available", "Lots available", numeric: true),
  column("sold", "Homes sold", numeric: true),
  column("short", "Sales missed", numeric: true),
]

fn as_csv(rows: [Row]) -> Text {
  var writer = csv.Writer.for_people(',')
  writer.write_row(columns.map(it => it.label))
  for row in rows {
    writer.write_cell(row.town)
    writer.write_cell("{year_month(row.month)}")
    for count in [row.new_lots, row.available, row.sold, row.short] { writer.write_cell("{count}") }
    writer.end_row()
  }

  // Excel needs this mark to read the file as UTF-8.
  "\u{feff}{writer.take_text()}"
}

pub view MonthTable(board: Board, end: Month) {
  live rows = rows_of(board, clock.now, end)
  live table = data_table.table(@rows, row => "{row.town_id} {row.month}", columns)

  <div class="month-table card stack">
    <div class="row">
      <data_table.Filter table={@table} field="town"/>
      <button
        class="end"
        on.click={Files.download(File([as_csv(@table.matching_rows())], "lot-supply.csv"))}
      >
        "Download CSV"
      </button>
    </div>
    <data_table.Table table={@table} label="Lots by month">
      view cell(row, field) {
        match field {
          "month" => "{month_text(row.month)}"
          "short" if row.short > 0 => <b class="danger">"{row.short}"</b>
          else => "{@table.cell_text(row, field)}"
        }
      }
    </data_table.Table>
    <data_table.Footer table={@table}/>
  </div>
}
