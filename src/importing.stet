// Lists many services or pieces at once, from a spreadsheet. Either every row is added or none is.
//
// A sheet is refused for the first fault that's found. Each step goes through all of the rows, from
// the top, before the next begins. Both kinds of sheet start with these:
// 1. `sheet.read` refuses text that isn't a table, and a row with too many cells or with two under
//    one heading. Then it refuses a sheet with no rows, and then any doubt from misreading.stet.
// 2. `check_agreed` refuses a filled column that isn't read, unless the developer agreed to that.
//
// `add_services` goes on:
// 3. `add_without_needs` refuses a bad name, cost or purpose, and a name that's taken.
// 4. `NameColumn` refuses a need whose name has a semicolon.
// 5. `give_needs` refuses a need that's unknown, has spilled into the next cell or is shut down.
// 6. `check_no_loops` refuses a loop.
//
// `add_pieces` goes on:
// 3. `NameColumn` refuses a service whose name has a semicolon.
// 4. Its loop refuses a bad title or hours; services that are unknown, missing or spilled; a bad
//    link, year or views; a title that's taken; and a service that's shut down.
part importing_spec
part proofs/importing

import calls
import server/backend { Tx, User }
import ../share/column { Column }
import ../share/deed { Subject }
import ../share/listing { Listing }
import ../share/piece { FreezingHours, Link, PieceDetails, Title, Views, Year }
import ../share/service { MonthlyCost, Purpose, ServiceDetails, ServiceName }
import ../share/units { Hours, Usd }
import ./access
import ./depending { needs_itself }
import ./effects { adds_own_entries, callers_stamp, changes_only_pieces, changes_only_services }
import ./history_rules { history_stays_in_step, is_history_in_step }
import ./name_column { NameColumn, are_ids_of }
import ./needs
import ./numbers { plain_number }
import ./pieces
import ./services
import ./sheet { Row, Sheet }
import ./state { SavedService, Stamp, State }

// Gives the filled columns that an import would leave out.
export query unread_columns(user: User, listing: Listing, pasted: Text) -> List<Column> {
  access.permit_user(user, :develop)
  sheet.read(pasted, listing.numbers).columns_besides(listing.headings())
}

fn check_agreed(written: Sheet, listing: Listing, left_out: Set<Column>) {
  claim succeeds == every column in written.filled_columns {
    listing.headings().has(sheet.heading_key(column.heading)) or left_out.has(column)
  }

  unagreed = written.columns_besides(listing.headings()).filter(it => not left_out.has(it))
  if unagreed.is_empty() { return }
  labels = unagreed.map(it => it.label()).join(", ")
  fail calls.invalid("This would leave out {labels}. Nothing was imported.")
    .with_code("unread_columns")
}

// Each of these returns how many it added. `left_out` has the columns that the developer has agreed
// to go without.
export mutation add_services(
  edit db: State,
  edit tx: Tx,
  pasted: Text,
  left_out: Set<Column> = Set(),
) -> Int {
  claim if succeeds and sheet.read(pasted, Listing.services.numbers) returns written {
    result == written.rows.size
      and imports_services(old db, db, written.rows)
      and every column in written.filled_columns {
        is_service_column(column) or left_out.has(column)
      }
  }

  claim if succeeds { adds_only_sound_services(old db, db) }

  access.permit(tx, :develop)
  pasted_sheet = sheet.read(pasted, Listing.services.numbers)
  check_agreed(pasted_sheet, :services, left_out)
  rows = pasted_sheet.rows

  // A row can need one that's below it, so they're all listed before any is given its needs.
  ids = add_without_needs(edit db, edit tx, rows)
  names = NameColumn(db, :services, rows)
  spec listed = db
  give_needs(edit db, names, rows, ids)
  proof needs_complete_the_import(old db, listed, db, rows, ids)
  check_no_loops(db, rows, ids)
  rows.size
}

// Returns each row's id.
fn add_without_needs(edit db: State, edit tx: Tx, rows: [Row]) -> List<Text> {
  claim if succeeds {
    is_history_in_step(old db, db) and lists_rows(old db, db, rows, result)
  }

  claim if succeeds { adds_own_entries(old db, db, callers_stamp(old tx)) }

  var ids = List<Text>()
  for at, row in rows {
    invariant is_history_in_step(old db, db)
    invariant adds_own_entries(old db, db, callers_stamp(old tx))
      and callers_stamp(tx) == callers_stamp(old tx)
    invariant lists_rows(old db, db, rows[..at], ids)

    details = service_in(row)
    spec was = db
    added = services.add_one(edit db, edit tx, details) catch error {
      fail row.problem(error.message)
    }

    proof history_stays_in_step(
      old db,
      was,
      db,
      Subject { kind: :service, id: added, name: details.name },
      :added,
    )
    ids.push(added)
  }

  ids
}

fn give_needs(edit db: State, names: NameColumn, rows: [Row], ids: [Text]) {
  proved require names.listing is :services and ids.size == rows.size and ids.all_distinct(id => id)
  claim if succeeds { gives_needs(old db, db, rows, ids) }

  listed = copy db
  for at, row in rows {
    invariant gives_needs(listed, db, rows[..at], ids[..at])

    db.services.put(ids[at], with_needs(listed, names, row, ids[at]))
  }
}

fn with_needs(db: State, names: NameColumn, row: Row, id: Text) -> SavedService {
  proved require names.listing is :services
  claim if succeeds { is_given_needs(db, row, id, result) }

  saved = db.services.get(id) else panic("it has just been added")
  details = ServiceDetails { ..saved.details, needed_ids: names.ids_in(db, row, own_id: id) }
  linked = SavedService { ..saved, details }
  needs.check_available(db, linked) catch error { fail row.problem(error.message) }
  linked
}

fn check_no_loops(db: State, rows: [Row], ids: [Text]) {
  claim succeeds == every id in ids { not needs_itself(db.services.contents(), id) }

  for at, id in ids {
    needs.check_no_loop(db, id) catch error { fail rows[at].problem(error.message) }
  }
}

export mutation add_pieces(
  edit db: State,
  edit tx: Tx,
  pasted: Text,
  left_out: Set<Column> = Set(),
) -> Int {
  claim if succeeds and sheet.read(pasted, Listing.pieces.numbers) returns written {
    result == written.rows.size
      and imports_pieces(old db, db, written.rows)
      and every column in written.filled_columns { is_piece_column(column) or left_out.has(column) }
  }

  access.permit(tx, :develop)
  pasted_sheet = sheet.read(pasted, Listing.pieces.numbers)
  check_agreed(pasted_sheet, :pieces, left_out)
  rows = pasted_sheet.rows
  names = NameColumn(db, :pieces, rows)
  for at, row in rows {
    invariant is_history_in_step(old db, db)
    invariant imports_pieces(old db, db, rows[..at])

    details = piece_in(db, names, row)
    spec was = db
    added = pieces.add_one(edit db, edit tx, details) catch error {
      fail row.problem(error.message)
    }

    proof history_stays_in_step(
      old db,
      was,
      db,
      Subject { kind: :piece, id: added, name: details.title },
      :added,
    )
  }

  rows.size
}

fn service_in(row: Row) -> ServiceDetails {
  claim if succeeds { is_service_as_written(result, row) }

  ServiceDetails {
    name: row.required("name", "at most 80 characters", cell => ServiceName.of(cell)),
    monthly_cost: row.required(
      "cost",
      "an amount such as 1200.50, from $0 to $10,000,000",
      cell => MonthlyCost.of(try Usd.read(try plain_number(cell))),
    ),
    purpose: row.optional("purpose", "at most 500 characters", cell => Purpose.of(cell)) else "",
  }
}

fn piece_in(db: State, names: NameColumn, row: Row) -> PieceDetails {
  proved require names.listing is :pieces
  claim if succeeds { is_piece_as_written(result, row, db.services.contents()) }

  PieceDetails {
    title: row.required("title", "at most 200 characters", cell => Title.of(cell)),
    hours: row.required(
      "hours",
      "a number such as 2.5, above 0 and up to 10,000",
      cell => FreezingHours.of(try Hours.read(try plain_number(cell))),
    ),
    service_ids: names.ids_in(db, row),
    link: row.optional("link", "an address that starts with https://", cell => Link.of(cell)),
    year: row.optional("year", "a year such as 2016", cell => Year.of(try cell.to_int())),
    monthly_views: row.optional(
      "views",
      "a whole number",
      cell => Views.of(try (try plain_number(cell)).to_int()),
    ),
  }
}
