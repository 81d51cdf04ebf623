// Moves everything that runs on one service to another, in one go.
part replacing_spec
part proofs/replacing

import calls { Seen }
import server/backend { Tx }
import ../share/deed { Subject }
import ../share/piece { PieceDetails }
import ../share/reach
import ../share/service { ServiceDetails }
import ./access
import ./depending { first_leading_to, holder_of, is_held, leads_to, needs_itself }
import ./effects { adds_own_entries, callers_stamp, is_by_developer }
import ./harms { is_sound }
import ./history
import ./history_rules { history_stays_in_step, is_history_in_step }
import ./needs { are_available }
import ./pieces
import ./state { SavedPiece, SavedService, State }

// The live pieces that list a service, and the running services that directly need it. It has only
// their ids, so that correcting a title or some hours doesn't stop a replacement.
pub data Moving { piece_ids: Set<Text>, service_ids: Set<Text> }

export mutation replace(
  edit db: State,
  edit tx: Tx,
  old_id: Text,
  seen: Seen<Moving>,
  new_id: Text,
) {
  spec is_allowed = is_by_developer(old tx)
    and is_replaceable(old db, old_id, new_id)
    and is_what_moves(seen.value, old db, old_id)
    and not (seen.value.piece_ids.is_empty() and seen.value.service_ids.is_empty())

  claim if is_allowed and is_sound(old db) { succeeds }
  claim if succeeds { is_allowed and replaces(old db, db, old_id, new_id) }
  claim if succeeds {
    is_history_in_step(old db, db) and adds_own_entries(old db, db, callers_stamp(old tx))
  }

  claim if succeeds {
    moves_nothing_held(old db, old_id) and leaves_sound_rows(old db, db, old_id)
  }

  // Nothing is left that would stop the old service from being shut down.
  claim if succeeds {
    every id: Text {
      not is_piece_on(db, id, old_id) and not is_service_on(db, id, old_id)
    }
  }

  access.permit(tx, :develop)
  check_replaceable(db, old_id, new_id)
  moving = moving_from(db, old_id)
  if moving.piece_ids.is_empty() and moving.service_ids.is_empty() {
    fail calls.invalid("Nothing uses {name_of(db, old_id)}, so there's nothing to move.")
  }

  proof only_one_set_moves(db, old_id, seen.value, moving)
  seen.check_unchanged(moving, message: what_changed(db, seen.value, moving))
  proof nothing_held_moves(db, old_id)
  move(edit db, edit tx, moving.piece_ids.keys(), moving.service_ids.keys(), old_id, new_id)
  proof moving_keeps_rows_sound(old db, db, old_id, new_id)
  check_moved_rows(db, moving)
}

fn check_replaceable(db: State, old_id: Text, new_id: Text) {
  claim succeeds == is_replaceable(db, old_id, new_id)

  (old_name, new_name) = (name_of(db, old_id), name_of(db, new_id))
  for id in [old_id, new_id] {
    saved = db.services.get(id)
      else fail calls.not_found("{name_of(db, id)} has been deleted, so nothing was moved.")
    if saved.shut_down is not none {
      fail calls.invalid("{saved.details.name} has been shut down, so nothing was moved.")
    }
  }

  if new_id == old_id { fail calls.invalid("{old_name} can't replace itself.") }
  if holder_of(db, old_id) is some(holder) {
    fail calls.invalid(
      "“{holder.details.title}” is protected and depends on {old_name}, so nothing was moved."
    )
  }

  if first_leading_to(db, [new_id], old_id) is not none {
    fail calls.invalid(
      "{new_name} needs {old_name}, directly or through others, so it would end up needing itself."
    )
  }
}

fn moving_from(db: State, old_id: Str) -> Moving {
  claim is_what_moves(result, db, old_id)

  listing = db.pieces.all().to_list().filter(((_, it)) => it.is_live_on(old_id))
  needing =
    db.services.all().to_list().filter(((_, it)) => it.shut_down is none and it.needs(old_id))
  Moving {
    piece_ids: Set.of(listing.map(it => it.0)),
    service_ids: Set.of(needing.map(it => it.0)),
  }
}

// Names a piece or a service that's in just one of the two.
fn what_changed(db: State, shown: Moving, now: Moving) -> Text? {
  (was_ids, now_ids) = (ids_in(shown), ids_in(now))
  advice = "so nothing was moved. Look again, and then confirm."
  if now_ids.keys().first_where(id => not was_ids.has(id)) is some(added) {
    return "{name_of(db, added)} would now move too, {advice}"
  }

  gone = try was_ids.keys().first_where(id => not now_ids.has(id))
  "{name_of(db, gone)} would no longer move, {advice}"
}

fn ids_in(moving: Moving) -> Set<Text> {
  Set.of(moving.piece_ids.keys() + moving.service_ids.keys())
}

// What a refusal calls a piece or a service, which may have been deleted.
fn name_of(db: State, id: Str) -> Text {
  subject = history.last_subject(db, id) else return "A service"
  if subject.kind is :piece { "“{subject.name}”" } else { subject.name }
}

fn move(
  edit db: State,
  edit tx: Tx,
  piece_ids: [Text],
  service_ids: [Text],
  old_id: Text,
  new_id: Text,
) {
  proved require old_id != new_id
    and piece_ids.all_distinct(id => id)
    and service_ids.all_distinct(id => id)
  proved require every id: Text {
    piece_ids.has(id) == is_piece_on(db, id, old_id)
      and service_ids.has(id) == is_service_on(db, id, old_id)
  }

  claim replaces(old db, db, old_id, new_id)
  claim is_history_in_step(old db, db) and adds_own_entries(old db, db, callers_stamp(old tx))

  for at, id in piece_ids {
    invariant is_history_in_step(old db, db)
    invariant adds_own_entries(old db, db, callers_stamp(old tx))
      and callers_stamp(tx) == callers_stamp(old tx)
    invariant moves(old db, db, piece_ids[..at], service_ids[..0], old_id, new_id)

    spec was = db
    moved = moved_piece(db.pieces.get(id) else panic("it has just been found"), old_id, new_id)
    db.pieces.put(id, moved)
    history.note_piece(edit db, edit tx, id, moved.details.title, :edited)
    proof history_stays_in_step(
      old db,
      was,
      db,
      Subject { kind: :piece, id, name: moved.details.title },
      :edited,
    )
  }

  for at, id in service_ids {
    invariant is_history_in_step(old db, db)
    invariant adds_own_entries(old db, db, callers_stamp(old tx))
      and callers_stamp(tx) == callers_stamp(old tx)
    invariant moves(old db, db, piece_ids, service_ids[..at], old_id, new_id)

    if db.pieces.has(id) { panic("a piece and a service never share an id") }
    spec was = db
    moved = moved_service(db.services.get(id) else panic("it has just been found"), old_id, new_id)
    db.services.put(id, moved)
    history.note_service(edit db, edit tx, id, moved.details.name, :edited)
    proof history_stays_in_step(
      old db,
      was,
      db,
      Subject { kind: :service, id, name: moved.details.name },
      :edited,
    )
  }
}

fn moved_piece(saved: SavedPiece, old_id: Text, new_id: Text) -> SavedPiece {
  service_ids = swapped(saved.details.service_ids, old_id, new_id)
  SavedPiece { ..saved, details: PieceDetails { ..saved.details, service_ids } }
}

fn moved_service(saved: SavedService, old_id: Text, new_id: Text) -> SavedService {
  needed_ids = swapped(saved.details.needed_ids, old_id, new_id)
  SavedService { ..saved, details: ServiceDetails { ..saved.details, needed_ids } }
}

// The new id goes where the first of the two was.
fn swapped(ids: [Text], old_id: Text, new_id: Text) -> List<Text> {
  claim if ids.has(old_id) { is_swapped(ids, result, old_id, new_id) }

  var kept = List<Text>()
  for at, id in ids {
    invariant kept.count(it => it == new_id) == Int(ids[..at].has(old_id) or ids[..at].has(new_id))
    invariant every other: Text {
      other == new_id or kept.has(other) == (ids[..at].has(other) and other != old_id)
    }

    if id != old_id and id != new_id {
      kept.push(id)
    } else if not kept.has(new_id) {
      kept.push(new_id)
    }
  }

  kept
}

// These are the checks of an edit by hand. They pass on any desk that has kept the rules, but the
// rules' proofs start from any rows at all.
fn check_moved_rows(db: State, moving: Moving) {
  claim succeeds
    == ((every id in moving.piece_ids { is_piece_sound(db, id) })
      and (every id in moving.service_ids { is_service_sound(db, id) }))

  for id in moving.piece_ids {
    pieces.check_services(db, db.pieces.get(id) else panic("it has just been moved"))
  }

  for id in moving.service_ids {
    needs.check_available(db, db.services.get(id) else panic("it has just been moved"))
    needs.check_no_loop(db, id)
  }
}
