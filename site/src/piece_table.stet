// A table of pieces to search, sort and filter.
import fields
import locale
import extra/data_table { DataTable, column }
import ../../share/desk { Desk }
import ../../share/piece { Piece }
import ../../share/units { Hours }
import ./badges { PieceBadge, PieceStage, stage_of }
import ./wording

data PieceRow {
  id: Text,
  title: Text,
  services: Text,
  year: Int?,
  views: Int?,
  hours: Hours,
  stage: PieceStage,
}

PieceRow is fields.Fields

fn row_for(desk: Desk, piece: Piece) -> PieceRow {
  details = piece.details
  PieceRow {
    id: piece.id,
    title: details.title,
    services: wording.names(desk.services_of(piece)),
    year: details.year,
    views: details.monthly_views,
    hours: details.hours,
    stage: stage_of(piece),
  }
}

pub view PieceTable(desk: Desk, pieces: List<Piece>, empty: Str) {
  live columns = [
    column("title", "Piece", cell_class: "wrap", also_shows: ["services"]),
    column("stage", "Status", filter: true),
    column("year", "Year"),
    column("views", "Views a month"),
    column("hours", "To freeze"),
  ]
  live rows = pieces.map(piece => row_for(desk, piece))
  live table = data_table.table(@rows, row => row.id, @columns, default_sort: "title")

  <DataTable table={@table} label="Pieces" empty={empty}>
    view cell(row, field) {
      match field {
        "title" => <div class="titled">
          <a href="/pieces/{row.id}">{row.title}</a><small>{row.services}</small>
        </div>
        "stage" => <PieceBadge stage={row.stage}/>
        "year" => if row.year is some(year) { "{year}" }
        "views" => if row.views is some(views) { "{locale.number(views)}" }
        else => "{wording.hours(row.hours)}"
      }
    }
  </DataTable>
}
