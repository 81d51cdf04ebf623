// How the two stages of an import of services add up to what it claims.
part of importing

// Each row is a new service under its id, and no other service has changed.
spec fn lists_rows(was: State, now: State, rows: [Row], ids: [Text]) -> Bool {
  changes_only_services(was, now)
    and ids.size == rows.size
    and ids.all_distinct(id => id)
    and now.services.size() == was.services.size() + rows.size
    and (every id: Text {
      ids.has(id) or identical(now.services.row(id), was.services.row(id))
    })
    and (every at, id in ids {
      not was.services.has(id)
        and now.services.row(id) is some(it)
        and it.shut_down is none
        and is_service_as_written(it.details, rows[at])
    })
}

// Each of these services has its row's needs, and nothing else has changed.
spec fn gives_needs(was: State, now: State, rows: [Row], ids: [Text]) -> Bool {
  identical(now, State { ..was, services: now.services })
    and ids.size == rows.size
    and now.services.size() == was.services.size()
    and (every id: Text {
      ids.has(id) or identical(now.services.row(id), was.services.row(id))
    })
    and (every at, id in ids {
      now.services.row(id) is some(it) and is_given_needs(was, rows[at], id, it)
    })
}

spec fn is_given_needs(db: State, row: Row, id: Text, linked: SavedService) -> Bool {
  needed_ids = linked.details.needed_ids
  db.services.row(id) is some(saved)
    and linked == SavedService { ..saved, details: ServiceDetails { ..saved.details, needed_ids } }
    and are_needs_as_written(needed_ids, row, db.services.contents())
    and needs.are_available(db, linked)
}

proof fn needs_complete_the_import(
  was: State,
  listed: State,
  now: State,
  rows: [Row],
  ids: [Text],
) {
  require is_history_in_step(was, listed) and lists_rows(was, listed, rows, ids)
  require gives_needs(listed, now, rows, ids)

  claim imports_services(was, now, rows)
  claim is_history_in_step(was, now)
  claim every id: Text {
    identical(now.services.row(id), was.services.row(id))
      or (ids.has(id)
        and not was.services.has(id)
        and now.services.row(id) is some(it)
        and it.shut_down is none
        and needs.are_available(now, it))
  }

  prove every id: Text {
    now.services.row(id)?.details.name == listed.services.row(id)?.details.name
      and now.services.row(id)?.shut_down == listed.services.row(id)?.shut_down
      and now.services.has(id) == listed.services.has(id)
  }

  prove every at, id in ids {
    now.services.row(id) is some(it) and is_service_as_written(it.details, rows[at])
  }

  prove every at, id in ids {
    now.services.row(id) is some(it)
      and are_needs_as_written(it.details.needed_ids, rows[at], now.services.contents())
  }

  prove every at, row in rows { is_imported(was, now, row, ids[at]) }
}
