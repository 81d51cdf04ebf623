// The steps of `ticking_a_row`.
part of ranking

// Whether the pieces that would be frozen are exactly the live ones on this service.
spec fn would_freeze_row(desk: Desk, ticked: Set<Text>, service_id: Text) -> Bool {
  every piece in desk.pieces {
    (piece.status is :freezable and ticked.has(piece.id))
      == (piece.status is not :frozen(_) and desk.uses(piece, service_id))
  }
}

pub proof fn row_is_on_the_desk(desk: Desk, row: Prospect) {
  require ranking(desk).has(row)

  claim desk.services.has(row.service) and row.service.shut_down is none
  claim row == prospect(desk, row.service)
}

proof fn row_is_saved(desk: Desk, ticked: Set<Text>, ticked_id: Text, row: Prospect) {
  require row.service.shut_down is none and row == prospect(desk, row.service)
  require would_freeze_row(desk, ticked, ticked_id)

  claim savings.counts_as_saved(desk, ticked, row.service)
    == (row.outlook is :freeable(_)
      and every piece in row.live_pieces { desk.uses(piece, ticked_id) })
}

proof fn other_is_saved(desk: Desk, ticked: Set<Text>, ranked: Prospect, other: Service) {
  require ranking(desk).has(ranked) and ranked.outlook is :freeable(_)
  require would_freeze_row(desk, ticked, ranked.service.id) and desk.services.has(other)

  claim ranked.also_frees(desk, ranking(desk)).has(other)
    == (other.id != ranked.service.id and savings.counts_as_saved(desk, ticked, other))

  all = ranking(desk)
  prove every row in all {
    is_freed_with(desk, ranked, row)
      == (row.service.id != ranked.service.id
        and savings.counts_as_saved(desk, ticked, row.service))
  } by {
    row_is_on_the_desk(desk, row)
    row_is_saved(desk, ticked, ranked.service.id, row)
  }

  prove if other.shut_down is none {
    any row in all { row.service == other }
  }
}

proof fn freed_is_saved(desk: Desk, ticked: Set<Text>) {
  claim if preview(desk, ticked) returns shown {
    every it in desk.services {
      shown.freed.has(it) == savings.counts_as_saved(desk, ticked, it)
    }
  }
}
