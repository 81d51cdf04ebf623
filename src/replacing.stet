// Moves everything that runs on one service to another, in one go.
import calls { Seen }
import server/backend { Tx }
import ../share/piece { PieceDetails }
import ../share/service { ServiceDetails }
import ./access
import ./depending { first_leading_to, holder_of }
import ./history
import ./needs
import ./pieces
import ./state { SavedPiece, SavedService, State }

// The live pieces that list a service, and the running services that directly need it. It has only
// their ids, so that correcting a title or some hours doesn't stop a replacement.
pub data Moving { piece_ids: Set<Text>, service_ids: Set<Text> }

export mutation replace(
  edit db: State,
  edit tx: Tx,
  old_id: Text,
  seen: Seen<Moving>,
  new_id: Text,
) {
  access.permit(tx, :develop)
  check_replaceable(db, old_id, new_id)
  moving = moving_from(db, old_id)
  if moving.piece_ids.is_empty() and moving.service_ids.is_empty() {
    fail calls.invalid("Nothing uses {name_of(db, old_id)}, so there's nothing to move.")
  }

  seen.check_unchanged(moving, message: what_changed(db, seen.value, moving))
  for id in moving.piece_ids { move_piece(edit db, edit tx, id, old_id, new_id) }
  for id in moving.service_ids { move_service(edit db, edit tx, id, old_id, new_id) }
  for id in moving.service_ids { needs.check_no_loop(db, id) }
}

fn check_replaceable(db: State, old_id: Text, new_id: Text) {
  (old_name, new_name) = (name_of(db, old_id), name_of(db, new_id))
  for id in [old_id, new_id] {
    saved = db.services.get(id)
      else fail calls.not_found("{name_of(db, id)} has been deleted, so nothing was moved.")
    if saved.shut_down is not none {
      fail calls.invalid("{saved.details.name} has been shut down, so nothing was moved.")
    }
  }

  if new_id == old_id { fail calls.invalid("{old_name} can't replace itself.") }
  if holder_of(db, old_id) is some(holder) {
    fail calls.invalid(
      "“{holder.details.title}” is protected and depends on {old_name}, so nothing was moved."
    )
  }

  if first_leading_to(db, [new_id], old_id) is not none {
    fail calls.invalid(
      "{new_name} needs {old_name}, directly or through others, so it would end up needing itself."
    )
  }
}

fn moving_from(db: State, old_id: Str) -> Moving {
  listing = db.pieces.all().to_list().filter(((_, it)) => it.is_live_on(old_id))
  needing =
    db.services.all().to_list().filter(((_, it)) => it.shut_down is none and it.needs(old_id))
  Moving {
    piece_ids: Set.of(listing.map(it => it.0)),
    service_ids: Set.of(needing.map(it => it.0)),
  }
}

// Names a piece or a service that's in just one of the two.
fn what_changed(db: State, shown: Moving, now: Moving) -> Text? {
  (was_ids, now_ids) = (ids_in(shown), ids_in(now))
  advice = "so nothing was moved. Look again, and then confirm."
  if now_ids.keys().first_where(id => not was_ids.has(id)) is some(added) {
    return "{name_of(db, added)} would now move too, {advice}"
  }

  gone = try was_ids.keys().first_where(id => not now_ids.has(id))
  "{name_of(db, gone)} would no longer move, {advice}"
}

fn ids_in(moving: Moving) -> Set<Text> {
  Set.of(moving.piece_ids.keys() + moving.service_ids.keys())
}

// What a refusal calls a piece or a service, which may have been deleted.
fn name_of(db: State, id: Str) -> Text {
  subject = history.last_subject(db, id) else return "A service"
  if subject.kind is :piece { "“{subject.name}”" } else { subject.name }
}

fn move_piece(edit db: State, edit tx: Tx, id: Text, old_id: Text, new_id: Text) {
  saved = db.pieces.get(id) else panic("it has just been found")
  service_ids = swapped(saved.details.service_ids, old_id, new_id)
  moved = SavedPiece { ..saved, details: PieceDetails { ..saved.details, service_ids } }
  pieces.check_services(db, moved)
  db.pieces.put(id, moved)
  history.note_piece(edit db, edit tx, id, saved.details.title, :edited)
}

fn move_service(edit db: State, edit tx: Tx, id: Text, old_id: Text, new_id: Text) {
  saved = db.services.get(id) else panic("it has just been found")
  needed_ids = swapped(saved.details.needed_ids, old_id, new_id)
  moved = SavedService { ..saved, details: ServiceDetails { ..saved.details, needed_ids } }
  needs.check_available(db, moved)
  db.services.put(id, moved)
  history.note_service(edit db, edit tx, id, saved.details.name, :edited)
}

// The new id goes where the first of the two was.
fn swapped(ids: [Text], old_id: Text, new_id: Text) -> List<Text> {
  var kept = List<Text>()
  for id in ids {
    if id != old_id and id != new_id {
      kept.push(id)
    } else if not kept.has(new_id) {
      kept.push(new_id)
    }
  }

  kept
}
