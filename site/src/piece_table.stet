// A table of pieces to search, sort and filter.
import fields
import locale
import extra/data_table { DataTable, column }
import ../../share/desk { Desk }
import ../../share/piece { Piece }
import ../../share/units { Hours }
import ./badges { PieceBadge, PieceStage, piece_stage }
import ./piece_buttons { EditorButtons }
import ./ticks { TickBox }
import ./wording

data PieceRow {
  id: Text,
  title: Text,
  services: Text,
  year: Int?,
  views: Int?,
  hours: Hours,
  stage: PieceStage,
}

PieceRow is fields.Fields

fn row_for(desk: Desk, piece: Piece) -> PieceRow {
  details = piece.details
  PieceRow {
    id: piece.id,
    title: details.title,
    services: wording.names(desk.listed_by(piece)),
    year: details.year,
    views: details.monthly_views,
    hours: details.hours,
    stage: piece_stage(piece),
  }
}

fn columns_for(may_protect: Bool) -> List<data_table.Column> {
  var columns: List<data_table.Column> = [
    column("title", "Piece", cell_class: "wrap", also_shows: ["services"]),
    column("stage", "Status", filter: true),
    column("year", "Year"),
    column("views", "Views a month"),
    column("hours", "To freeze"),
  ]

  if may_protect {
    columns.push(data_table.actions_column("Protection", width: 150))
  }

  columns
}

// If they're the pieces of one service, `service_id` has those that don't list it marked.
pub view PieceTable(
  desk: Desk,
  pieces: List<Piece>,
  empty: Str,
  may_protect: Bool = false,
  has_ticks: Bool = false,
  service_id: Text? = none,
) {
  live columns = columns_for(may_protect)
  live by_id = Map.of(pieces, piece => (piece.id, piece))
  live rows = pieces.map(piece => row_for(desk, piece))
  live table = data_table.table(@rows, row => row.id, @columns, default_sort: "title")

  fn tick_matching() {
    matching = Set.of(@table.matching_rows().map(row => row.id))
    ticks.set(pieces.filter(it => it.is_freezable() and matching.has(it.id)), true)
  }

  <DataTable table={@table} label="Pieces" empty={empty}>
    view buttons() {
      if has_ticks {
        <button on.click={tick_matching()}>"Tick all that match"</button>
      }
    }
    view cell(row, field) {
      piece = @by_id.get(row.id) else return
      match field {
        "title" => <div class="tickable">
          if has_ticks { <TickBox pieces={[piece]} label="Tick {row.title}"/> }
          <div class="titled">
            <a href="/pieces/{row.id}">{row.title}</a><small>{row.services}</small>
            if service_id is some(id) and not piece.lists(id) {
              <span class="badge">"Through other services"</span>
            }
          </div>
        </div>
        "stage" => <PieceBadge stage={row.stage}/>
        "year" => if row.year is some(year) { "{year}" }
        "views" => if row.views is some(views) { "{locale.number(views)}" }
        "actions" => <EditorButtons piece={piece}/>
        else => "{wording.hours(row.hours)}"
      }
    }
  </DataTable>
}
