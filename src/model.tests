// Plays generated steps on the real server and on a plain model of NOTES.md. This covers what the
// proofs take on trust: the routes, the store, its unique names, and that a refusal saves nothing.
import calls { Edit, Seen }
import server/scenarios { TestClient, kill, start }
import ../share/desk { Desk }
import ../share/mark { Mark }
import ../share/piece { Piece, PieceDetails }
import ../share/service { Service, ServiceDetails }
import ./main { play }
import ./pieces
import ./protections
import ./replacing { Moving }
import ./retiring
import ./services
import ./testing/accounts { invited }
import ./testing/actions { moving_on, set_needs }
import ./testing/desks { small_desk }
import ./testing/lookups { desk_seen_by, newest_entries }

type Pick = Int where 0 <= it < 5

type Move =
  | protect
  | lift
  | freeze_one
  | freeze_two
  | thaw
  | retitle
  | rehost
  | delete_piece
  | shut_down
  | restore
  | delete_service
  | add_need
  | drop_need
  | replace

// A stale step is taken from the screen as it was last loaded. One in five is by the wrong person.
data Step { move: Move, piece: Pick, other: Pick, is_stale: Bool, person: Pick }
type Steps = List<Step> where 12 <= it.size <= 24

// The rows that a step is about, as its screen shows them.
data Shown { piece: Piece, other: Piece, service: Service, needed: Service, moving: Moving }

fn edited(move: Move, shown: Shown) -> PieceDetails {
  was = shown.piece.details
  if move is :retitle {
    return PieceDetails { ..was, title: shown.other.details.title }
  }

  PieceDetails { ..was, service_ids: [shown.service.id] }
}

fn with_needs_edited(move: Move, shown: Shown) -> ServiceDetails {
  var details = copy shown.service.details
  if move is :add_need {
    details.needed_ids.push(shown.needed.id)
  } else {
    _ = details.needed_ids.pop()
  }

  details
}

// Returns the reply's status.
fn send(client: TestClient, move: Move, shown: Shown) -> Int {
  Shown { piece, other, service, .. } = shown
  reply = match move {
    :protect => client.post_call(Server.protections.protect(piece.id, "Keep it."))
    :lift => client.post_call(Server.protections.lift(Seen.of(piece)))
    :freeze_one => client.post_call(Server.retiring.freeze(Seen.of([piece])))
    :freeze_two => client.post_call(Server.retiring.freeze(Seen.of([piece, other])))
    :thaw => client.post_call(Server.retiring.thaw(Seen.of(piece)))
    :retitle | :rehost =>
      client.post_call(Server.pieces.update(piece.id, Edit.of(piece.details, edited(move, shown))))
    :delete_piece => client.post_call(Server.pieces.delete(Seen.of(piece)))
    :shut_down => client.post_call(Server.retiring.shut_down(Seen.of(service)))
    :restore => client.post_call(Server.retiring.restore(Seen.of(service)))
    :delete_service => client.post_call(Server.services.delete(Seen.of(service)))
    :add_need | :drop_need => client.post_call(
      Server.services.update(service.id, Edit.of(service.details, with_needs_edited(move, shown)))
    )
    :replace =>
      client.post_call(Server.replacing.replace(service.id, Seen.of(shown.moving), shown.needed.id))
  }

  reply.status()
}

// Returns what the desk should become, or none if the step should be refused.
fn modeled(desk: Desk, move: Move, shown: Shown, mark: Mark) -> Desk? {
  if (mark.person == "edith") != (move is :protect | :lift) { return none }
  match move {
    :shut_down | :restore | :delete_service => with_service_moved(desk, move, shown.service, mark)
    :add_need | :drop_need =>
      with_service_edited(desk, shown.service, with_needs_edited(move, shown))
    :replace => with_service_replaced(desk, shown.service.id, shown.needed.id, shown.moving)
    :freeze_two => {
      halfway = try with_piece_moved(desk, move, shown, mark)
      with_piece_moved(halfway, move, Shown { ..shown, piece: shown.other }, mark)
    }
    else => with_piece_moved(desk, move, shown, mark)
  }
}

fn with_piece_moved(take desk: Desk, move: Move, shown: Shown, mark: Mark) -> Desk? {
  at = try desk.pieces.find_where(it => it.id == shown.piece.id)
  was = copy desk.pieces[at]
  is_seen = was == shown.piece
  match (move, was.status) {
    (:protect, :freezable) => desk.pieces[at].status = :protected(mark, "Keep it.")
    (:freeze_one | :freeze_two, :freezable) if is_seen => desk.pieces[at].status = :frozen(mark)
    (:lift, :protected(_, _)) | (:thaw, :frozen(_)) if is_seen =>
      desk.pieces[at].status = :freezable
    (:delete_piece, :freezable | :frozen(_)) if is_seen => _ = desk.pieces.remove(at)
    (:retitle | :rehost, _) if was.details == shown.piece.details => {
      if was.is_protected() and edited(move, shown) != was.details { return none }
      desk.pieces[at].details = edited(move, shown)
    }
    else => return none
  }

  if is_sound(desk) { desk } else { none }
}

fn with_service_moved(take desk: Desk, move: Move, seen: Service, mark: Mark) -> Desk? {
  at = try desk.services.find(seen)
  match (move, seen.shut_down) {
    (:shut_down, none) => desk.services[at].shut_down = mark
    (:restore, some(_)) => desk.services[at].shut_down = none
    (:delete_service, _) => _ = desk.services.remove(at)
    else => return none
  }

  if is_sound(desk) { desk } else { none }
}

fn with_service_edited(take desk: Desk, seen: Service, typed: ServiceDetails) -> Desk? {
  at = try desk.services.find_where(it => it.id == seen.id)
  was = copy desk.services[at].details
  if was != seen.details { return none }
  is_held = desk.pieces.any(
    it => it.is_protected() and with_their_needs(desk, it.details.service_ids).has(seen.id)
  )
  if is_held and not was.needed_ids.all(id => typed.needed_ids.has(id)) { return none }
  desk.services[at].details = typed
  if is_sound(desk) { desk } else { none }
}

fn with_service_replaced(take desk: Desk, old_id: Text, new_id: Text, seen: Moving) -> Desk? {
  if old_id == new_id or moving_on(desk, old_id) != seen { return none }
  was = copy desk
  for edit piece in desk.pieces {
    if piece.is_live() { put_in_place(edit piece.details.service_ids, old_id, new_id) }
  }

  for edit service in desk.services {
    if service.is_running() {
      put_in_place(edit service.details.needed_ids, old_id, new_id)
    }
  }

  cuts_something_off = was.pieces.any(piece => {
    now = desk.pieces.first_where(it => it.id == piece.id) else panic("no piece is deleted")
    kept = with_their_needs(desk, now.details.service_ids)
    piece.is_protected()
      and not with_their_needs(was, piece.details.service_ids).all(id => kept.has(id))
  })

  if desk != was and not cuts_something_off and is_sound(desk) { desk } else { none }
}

fn put_in_place(edit ids: List<Text>, old_id: Text, new_id: Text) {
  if not ids.has(old_id) { return }
  first = ids.find_where(it => it == old_id or it == new_id) else panic("it has the old one")
  ids.retain(it => it != old_id and it != new_id)
  ids.insert(first, new_id)
}

fn with_their_needs(desk: Desk, ids: [Text]) -> Set<Text> {
  var found = Set.of(ids)
  for _ in desk.services {
    for service in desk.services {
      if not found.has(service.id) { continue }
      for id in service.details.needed_ids { found.add(id) }
    }
  }

  found
}

fn is_sound(desk: Desk) -> Bool {
  has_sound_needs = desk.services.all(service => {
    with_their_needs(desk, service.details.needed_ids).all(id => {
      id != service.id
        and desk.services.any(it => it.id == id and (it.is_running() or not service.is_running()))
    })
  })

  has_sound_needs and desk.pieces.all(piece => {
    desk.pieces.count(it => it.details.title == piece.details.title) == 1
      and piece.details.service_ids.all(id => {
        desk.services.any(
          it => it.id == id and (it.shut_down is none or piece.status is :frozen(_))
        )
      })
  })
}

test "the server agrees with a plain model, even from stale screens" (
  steps: Steps,
  is_layered: Bool,
) with scenarios {
  set_time_limit(120s)
  play(() => {
    (dev, (editor, _)) = (small_desk(), invited("edith", :editor))
    if is_layered {
      set_needs(dev, "Video", ["Search"])
      set_needs(dev, "Search", ["Polls"])
    }

    var model = desk_seen_by(dev)
    var screen = copy model
    for step in steps {
      if not step.is_stale { screen = model }
      if screen.pieces.is_empty() or screen.services.is_empty() { break }
      service = screen.services[step.other % screen.services.size]
      shown = Shown {
        piece: screen.pieces[step.piece % screen.pieces.size],
        other: screen.pieces[step.other % screen.pieces.size],
        service,
        needed: screen.services[step.piece % screen.services.size],
        moving: moving_on(screen, service.id),
      }

      is_editor = (step.move is :protect | :lift) != (step.person == 4)
      earlier = newest_entries(dev)[0]
      status = send(if is_editor { editor } else { dev }, step.move, shown)
      newest = newest_entries(dev)[0]
      mark = Mark { person: if is_editor { "edith" } else { "dev" }, at: newest.mark.at }
      expected = modeled(model, step.move, shown, mark)
      expect if expected is none { 400 <= status < 500 } else { status == 200 }
      expect (newest != earlier) == ((expected else model) != model)
      if expected is some(changed) { model = changed }
      model.pieces.sort_by(it => Text(it.details.title))
      expect desk_seen_by(dev) == model
    }

    kill()
    start([])
    expect desk_seen_by(dev) == model
  })
}
