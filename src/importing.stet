// Lists many services or pieces at once, from a spreadsheet. Either every row is added or none is.
part importing_spec
part proofs/importing

import calls
import server/backend { Tx, User }
import ../share/column { Column }
import ../share/deed { Subject }
import ../share/listing { Listing }
import ../share/names { name_key }
import ../share/piece { FreezingHours, Link, PieceDetails, Title, Views, Year }
import ../share/service { MonthlyCost, Purpose, ServiceDetails, ServiceName }
import ../share/units { Hours, Usd }
import ./access
import ./depending { needs_itself }
import ./effects { adds_own_entries, callers_stamp, changes_only_pieces, changes_only_services }
import ./history_rules { history_stays_in_step, is_history_in_step }
import ./needs
import ./numbers { plain_number }
import ./pieces
import ./services
import ./sheet { Row, Sheet }
import ./state { SavedService, Stamp, State }

// Gives the filled columns that an import would leave out.
export query unread_columns(user: User, listing: Listing, pasted: Text) -> List<Column> {
  access.permit_user(user, :develop)
  sheet.read(pasted, listing.numbers).columns_besides(listing.headings)
}

fn check_agreed(written: Sheet, listing: Listing, left_out: Set<Column>) {
  claim succeeds == every column in written.filled_columns {
    listing.headings.has(sheet.heading_key(column.heading)) or left_out.has(column)
  }

  unagreed = written.columns_besides(listing.headings).filter(it => not left_out.has(it))
  if unagreed.is_empty() { return }
  labels = unagreed.map(it => it.label()).join(", ")
  fail calls.invalid("This would leave out {labels}. Nothing was imported.")
    .with_code("unread_columns")
}

// Each of these returns how many it added. `left_out` has the columns that the developer has agreed
// to go without.
export mutation add_services(
  edit db: State,
  edit tx: Tx,
  pasted: Text,
  left_out: Set<Column> = Set(),
) -> Int {
  claim if succeeds and sheet.read(pasted, Listing.services.numbers) returns written {
    result == written.rows.size
      and imports_services(old db, db, written.rows)
      and every column in written.filled_columns {
        is_service_column(column) or left_out.has(column)
      }
  }

  claim if succeeds { adds_only_sound_services(old db, db) }

  access.permit(tx, :develop)
  pasted_sheet = sheet.read(pasted, Listing.services.numbers)
  check_agreed(pasted_sheet, :services, left_out)
  rows = pasted_sheet.rows

  // A row can need one that's below it, so they're all listed before any is given its needs.
  ids = add_without_needs(edit db, edit tx, rows)
  check_no_name_is_split(db, rows, "needs")
  spec listed = db
  give_needs(edit db, rows, ids)
  proof needs_complete_the_import(old db, listed, db, rows, ids)
  check_no_loops(db, rows, ids)
  rows.size
}

// Returns each row's id.
fn add_without_needs(edit db: State, edit tx: Tx, rows: [Row]) -> List<Text> {
  claim if succeeds {
    is_history_in_step(old db, db) and lists_rows(old db, db, rows, result)
  }

  claim if succeeds { adds_own_entries(old db, db, callers_stamp(old tx)) }

  var ids = List<Text>()
  for at, row in rows {
    invariant is_history_in_step(old db, db)
    invariant adds_own_entries(old db, db, callers_stamp(old tx))
      and callers_stamp(tx) == callers_stamp(old tx)
    invariant lists_rows(old db, db, rows[..at], ids)

    details = service_in(row)
    spec was = db
    added = services.add_one(edit db, edit tx, details) catch error {
      fail row.problem(error.message)
    }

    proof history_stays_in_step(
      old db,
      was,
      db,
      Subject { kind: :service, id: added, name: details.name },
      :added,
    )
    ids.push(added)
  }

  ids
}

fn give_needs(edit db: State, rows: [Row], ids: [Text]) {
  proved require ids.size == rows.size and ids.all_distinct(id => id)
  claim if succeeds { gives_needs(old db, db, rows, ids) }

  listed = copy db
  for at, row in rows {
    invariant gives_needs(listed, db, rows[..at], ids[..at])

    db.services.put(ids[at], with_needs(listed, row, ids[at]))
  }
}

fn with_needs(db: State, row: Row, id: Text) -> SavedService {
  claim if succeeds { is_given_needs(db, row, id, result) }

  saved = db.services.get(id) else panic("it has just been added")
  details = ServiceDetails { ..saved.details, needed_ids: needed_ids_in(db, row, id) }
  linked = SavedService { ..saved, details }
  needs.check_available(db, linked) catch error { fail row.problem(error.message) }
  linked
}

fn check_no_loops(db: State, rows: [Row], ids: [Text]) {
  claim succeeds == every id in ids { not needs_itself(db.services.contents(), id) }

  for at, id in ids {
    needs.check_no_loop(db, id) catch error { fail rows[at].problem(error.message) }
  }
}

export mutation add_pieces(
  edit db: State,
  edit tx: Tx,
  pasted: Text,
  left_out: Set<Column> = Set(),
) -> Int {
  claim if succeeds and sheet.read(pasted, Listing.pieces.numbers) returns written {
    result == written.rows.size
      and imports_pieces(old db, db, written.rows)
      and every column in written.filled_columns { is_piece_column(column) or left_out.has(column) }
  }

  access.permit(tx, :develop)
  pasted_sheet = sheet.read(pasted, Listing.pieces.numbers)
  check_agreed(pasted_sheet, :pieces, left_out)
  rows = pasted_sheet.rows
  check_no_name_is_split(db, rows, "services")
  for at, row in rows {
    invariant is_history_in_step(old db, db)
    invariant imports_pieces(old db, db, rows[..at])

    details = piece_in(db, row)
    spec was = db
    added = pieces.add_one(edit db, edit tx, details) catch error {
      fail row.problem(error.message)
    }

    proof history_stays_in_step(
      old db,
      was,
      db,
      Subject { kind: :piece, id: added, name: details.title },
      :added,
    )
  }

  rows.size
}

fn service_in(row: Row) -> ServiceDetails {
  claim if succeeds { is_service_as_written(result, row) }

  ServiceDetails {
    name: row.required("name", "at most 80 characters", cell => ServiceName.of(cell)),
    monthly_cost: row.required(
      "cost",
      "an amount such as 1200.50, from $0 to $10,000,000",
      cell => MonthlyCost.of(try Usd.read(try plain_number(cell))),
    ),
    purpose: row.optional("purpose", "at most 500 characters", cell => Purpose.of(cell)) else "",
  }
}

fn piece_in(db: State, row: Row) -> PieceDetails {
  claim if succeeds { is_piece_as_written(result, row, db.services.contents()) }

  PieceDetails {
    title: row.required("title", "at most 200 characters", cell => Title.of(cell)),
    hours: row.required(
      "hours",
      "a number such as 2.5, above 0 and up to 10,000",
      cell => FreezingHours.of(try Hours.read(try plain_number(cell))),
    ),
    service_ids: service_ids_in(db, row),
    link: row.optional("link", "an address that starts with https://", cell => Link.of(cell)),
    year: row.optional("year", "a year such as 2016", cell => Year.of(try cell.to_int())),
    monthly_views: row.optional(
      "views",
      "a whole number",
      cell => Views.of(try (try plain_number(cell)).to_int()),
    ),
  }
}

// A blank is refused, since a piece that lost its services would make them look unused.
fn service_ids_in(db: State, row: Row) -> List<Text> {
  claim if succeeds { are_services_as_written(result, row, db.services.contents()) }

  written = row.required("services", "names", cell => some(Text(cell)))
  ids = ids_named(db, row, written)
  if ids.is_empty() { fail row.problem("It names no service.") }
  check_none_spilled(db, row, "services", ids, none)
  ids
}

fn needed_ids_in(db: State, row: Row, own_id: Text) -> List<Text> {
  claim if succeeds { are_needs_as_written(result, row, db.services.contents()) }

  written = row.cells.get("needs") else return []
  ids = ids_named(db, row, written)
  check_none_spilled(db, row, "needs", ids, own_id)
  ids
}

fn ids_named(db: State, row: Row, written: Str) -> List<Text> {
  claim if succeeds {
    are_ids_of(result, written.split(';').list(), db.services.contents())
  }

  names = written.split(';').list()
  var ids = List<Text>()
  for at, name in names {
    invariant are_ids_of(ids, names[..at], db.services.contents())

    if name.is_blank() { continue }
    (id, _) = db.services.find(it => it.name, name_key(name))
      else fail row.problem("No service is called {name.trim()}.")
    prove is_called(db.services.contents().get(id), name)
    if not ids.has(id) { ids.push(id) }
  }

  ids
}

// A semicolon ends each name in a cell, so a name that has one would be read as several.
fn check_no_name_is_split(db: State, rows: [Row], heading: Str) {
  at_risk = db.services.all()
    .values()
    .filter(it => it.details.name.has(';'))
    .map(it => (Text(it.details.name), list_key(it.details.name)))
  for row in rows {
    cell = list_key(row.cells.get(heading) else continue)
    if at_risk.first_where(((_, key)) => cell.contains(key)) is some((name, _)) {
      fail row.problem(
        "“{name}” has a semicolon in its name, so a sheet can't name it. Use the form for this row."
      )
    }
  }
}

// Turns "Tiles; Bom" into ";tiles;bom;", so that one list is found in another only by whole names.
fn list_key(names: Str) -> Text { ";{names.split(';').list().map(name_key).join(";")};" }

// A list of services that's split by the sheet's own separator runs on into the following columns.
// This stops at the first cell that names none, since a later one may match a name by chance.
// A service's own name isn't a lost need, and may well be in the next column.
fn check_none_spilled(db: State, row: Row, heading: Str, ids: [Text], own_id: Text?) {
  for cell in row.cells_after(heading) {
    found = cell.split(';').list().filter_map(it => db.services.find(by => by.name, name_key(it)))
    named = found.filter(((id, _)) => some(id) != own_id)
    if named.is_empty() { return }
    if named.first_where(((id, _)) => not ids.has(id)) is some((_, lost)) {
      fail row.problem(
        "{lost.details.name} is in the cell after its {heading}. Put it with them, or move that column."
      )
    }
  }
}
