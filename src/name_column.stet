// Reads the column in which each row names some services, as in "Tiles; Search". That's a piece's
// Services, or a service's Needs.
import ../share/listing { Listing }
import ../share/names { name_key }
import ./sheet { Row }
import ./state { SavedService, State }

// Only `new` makes one, so no row's names are read until the whole column has been checked.
pub type NameColumn { pub readonly listing: Listing }

// `db` has every service that the rows may name.
pub fn NameColumn.new(db: State, listing: Listing, rows: [Row]) -> NameColumn {
  claim if succeeds { result.listing == listing }

  check_no_name_is_split(db, rows, listing.names_heading)
  NameColumn { listing }
}

// If the row is a service, `own_id` is its id.
pub fn NameColumn.ids_in(self, db: State, row: Row, own_id: Text? = none) -> List<Text> {
  claim if succeeds {
    if row.cells.get(@listing.names_heading) is some(cell) {
      are_ids_of(result, cell.split(';').list(), db.services.contents())
    } else {
      @listing is :services and result.is_empty()
    }
  }

  // A piece that lost its services would make them look unused.
  (heading, is_required) = (@listing.names_heading, @listing is :pieces)
  written = row.cells.get(heading) else {
    if is_required { fail row.missing(heading) }
    return []
  }

  ids = ids_named(db, row, written)
  if is_required and ids.is_empty() { fail row.problem("It names no service.") }
  check_none_spilled(db, row, heading, ids, own_id)
  ids
}

pub spec fn are_ids_of(ids: [Text], names: [Str], listed: SpecMap<Text, SavedService>) -> Bool {
  (every name in names {
    name.is_blank() or ids.any(id => is_called(listed.get(id), name))
  }) and (every id in ids { names.any(name => is_called(listed.get(id), name)) })
}

spec fn is_called(service: SavedService?, name: Str) -> Bool {
  service is some(it) and name_key(it.details.name) == name_key(name)
}

fn ids_named(db: State, row: Row, written: Str) -> List<Text> {
  claim if succeeds {
    are_ids_of(result, written.split(';').list(), db.services.contents())
  }

  names = written.split(';').list()
  var ids = List<Text>()
  for at, name in names {
    invariant are_ids_of(ids, names[..at], db.services.contents())

    if name.is_blank() { continue }
    (id, _) = db.services.find(it => it.name, name_key(name))
      else fail row.problem("No service is called {name.trim()}.")
    prove is_called(db.services.contents().get(id), name)
    if not ids.has(id) { ids.push(id) }
  }

  ids
}

// ## Signs that a name has been lost

// A semicolon ends each name in a cell, so a name that has one would be read as several.
fn check_no_name_is_split(db: State, rows: [Row], heading: Str) {
  at_risk = db.services.all()
    .values()
    .filter(it => it.details.name.has(';'))
    .map(it => (Text(it.details.name), list_key(it.details.name)))
  for row in rows {
    cell = list_key(row.cells.get(heading) else continue)
    if at_risk.first_where(((_, key)) => cell.contains(key)) is some((name, _)) {
      fail row.problem(
        "“{name}” has a semicolon in its name, so a sheet can't name it. Use the form for this row."
      )
    }
  }
}

// Turns "Tiles; Bom" into ";tiles;bom;", so that one list is found in another only by whole names.
fn list_key(names: Str) -> Text { ";{names.split(';').list().map(name_key).join(";")};" }

// A list of services that's split by the sheet's own separator runs on into the following columns.
// This stops at the first cell that names none, since a later one may match a name by chance.
// A service's own name isn't a lost need, and may well be in the next column.
fn check_none_spilled(db: State, row: Row, heading: Str, ids: [Text], own_id: Text?) {
  for cell in row.cells_after(heading) {
    found = cell.split(';').list().filter_map(it => db.services.find(by => by.name, name_key(it)))
    named = found.filter(((id, _)) => some(id) != own_id)
    if named.is_empty() { return }
    if named.first_where(((id, _)) => not ids.has(id)) is some((_, lost)) {
      fail row.problem(
        "{lost.details.name} is in the cell after its {heading}. Put it with them, or move that column."
      )
    }
  }
}
