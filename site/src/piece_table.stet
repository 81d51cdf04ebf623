// A table of pieces to search, sort and filter.
import fields
import locale
import extra/data_table { DataTable, column }
import ../../share/desk { Desk }
import ../../share/piece { Piece }
import ../../share/units { Hours }
import ./badges { PieceBadge, PieceStage, piece_stage }
import ./piece_buttons { EditorButtons }
import ./wording

data PieceRow {
  id: Text,
  title: Text,
  services: Text,
  year: Int?,
  views: Int?,
  hours: Hours,
  stage: PieceStage,
}

PieceRow is fields.Fields

fn row_for(desk: Desk, piece: Piece) -> PieceRow {
  details = piece.details
  PieceRow {
    id: piece.id,
    title: details.title,
    services: wording.names(desk.services_of(piece)),
    year: details.year,
    views: details.monthly_views,
    hours: details.hours,
    stage: piece_stage(piece),
  }
}

fn columns_for(may_protect: Bool) -> List<data_table.Column> {
  var columns: List<data_table.Column> = [
    column("title", "Piece", cell_class: "wrap", also_shows: ["services"]),
    column("stage", "Status", filter: true),
    column("year", "Year"),
    column("views", "Views a month"),
    column("hours", "To freeze"),
  ]

  if may_protect {
    columns.push(data_table.actions_column("Protection", width: 150))
  }

  columns
}

pub view PieceTable(desk: Desk, pieces: List<Piece>, empty: Str, may_protect: Bool = false) {
  live columns = columns_for(may_protect)
  live rows = pieces.map(piece => row_for(desk, piece))
  live table = data_table.table(@rows, row => row.id, @columns, default_sort: "title")

  <DataTable table={@table} label="Pieces" empty={empty}>
    view cell(row, field) {
      match field {
        "title" => <div class="titled">
          <a href="/pieces/{row.id}">{row.title}</a><small>{row.services}</small>
        </div>
        "stage" => <PieceBadge stage={row.stage}/>
        "year" => if row.year is some(year) { "{year}" }
        "views" => if row.views is some(views) { "{locale.number(views)}" }
        "actions" => if pieces.first_where(it => it.id == row.id) is some(piece) {
          <EditorButtons piece={piece}/>
        }
        else => "{wording.hours(row.hours)}"
      }
    }
  </DataTable>
}
