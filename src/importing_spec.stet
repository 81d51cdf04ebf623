// What an import claims. Each row is added as it was written, nothing else is, and what was already
// listed stays as it was.
part of importing

spec fn imports_services(was: State, now: State, rows: [Row]) -> Bool {
  changes_only_services(was, now)
    and now.services.size() == was.services.size() + rows.size
    and (every id: Text {
      not was.services.has(id) or identical(now.services.row(id), was.services.row(id))
    })
    and (every row in rows {
      any id: Text { is_imported(was, now, row, id) }
    })
}

// Each new service is running, needs only running ones, and isn't in a loop.
spec fn adds_only_sound_services(was: State, now: State) -> Bool {
  every id: Text {
    identical(now.services.row(id), was.services.row(id))
      or (not was.services.has(id)
        and now.services.row(id) is some(it)
        and it.shut_down is none
        and needs.are_available(now, it)
        and not needs_itself(now.services.contents(), id))
  }
}

spec fn is_imported(was: State, now: State, row: Row, id: Text) -> Bool {
  opaque
  not was.services.has(id)
    and now.services.row(id) is some(it)
    and it.shut_down is none
    and is_service_as_written(it.details, row)
    and are_needs_as_written(it.details.needed_ids, row, now.services.contents())
}

spec fn imports_pieces(was: State, now: State, rows: [Row]) -> Bool {
  changes_only_pieces(was, now)
    and now.pieces.size() == was.pieces.size() + rows.size
    and (every id: Text {
      not was.pieces.has(id) or identical(now.pieces.row(id), was.pieces.row(id))
    })
    and (every row in rows {
      any id: Text {
        not was.pieces.has(id)
          and now.pieces.row(id) is some(it)
          and it.status is :freezable
          and is_piece_as_written(it.details, row, was.services.contents())
      }
    })
}

// These are the columns that the `_as_written` functions below account for.
spec fn is_service_column(column: Column) -> Bool {
  sheet.heading_key(column.heading) is "name" | "cost" | "purpose" | "needs"
}

spec fn is_piece_column(column: Column) -> Bool {
  sheet.heading_key(column.heading) is "title" | "hours" | "services" | "link" | "year" | "views"
}

spec fn is_service_as_written(details: ServiceDetails, row: Row) -> Bool {
  opaque
  row.cells.get("name") == details.name
    and digits_in(row, "cost") is some(cost)
    and Usd.read(cost) == details.monthly_cost
    and (row.cells.get("purpose") else "") == details.purpose
}

spec fn is_piece_as_written(
  details: PieceDetails,
  row: Row,
  listed: SpecMap<Text, SavedService>,
) -> Bool {
  opaque
  row.cells.get("title") == details.title
    and digits_in(row, "hours") is some(hours)
    and Hours.read(hours) == details.hours
    and are_services_as_written(details.service_ids, row, listed)
    and (if details.link is some(link) {
      row.cells.get("link") == link
    } else {
      not row.cells.has("link")
    })
    and (if details.year is some(year) {
      row.cells.get("year")?.to_int() == year
    } else {
      not row.cells.has("year")
    })
    and (if details.monthly_views is some(views) {
      digits_in(row, "views")?.to_int() == views
    } else {
      not row.cells.has("views")
    })
}

// A piece that lost one of its services would make that one look unused.
spec fn are_services_as_written(
  ids: [Text],
  row: Row,
  listed: SpecMap<Text, SavedService>,
) -> Bool {
  row.cells.get("services") is some(written) and are_ids_of(ids, written.split(';').list(), listed)
}

spec fn are_needs_as_written(ids: [Text], row: Row, listed: SpecMap<Text, SavedService>) -> Bool {
  written = row.cells.get("needs") else return ids.is_empty()
  are_ids_of(ids, written.split(';').list(), listed)
}

fn digits_in(row: Row, heading: Str) -> Text? { plain_number(try row.cells.get(heading)) }
