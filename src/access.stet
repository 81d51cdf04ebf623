// Who may do what. Queries and mutations ask here, and don't test the user themselves. Everyone who
// can sign in has been invited to the desk, and may read all of it.
import calls
import server/backend { Tx, User }
import server/store
import ./roles { Role }
import ./state { SavedEvent, SavedPiece, SavedPlan, SavedService, State }

pub table Job | refusal: Str {
  develop     | "Only a developer can do that."
  protect     | "Only an editor can protect a piece or lift a protection."
  plan        | "Only a developer or an editor can save a plan."
}

table may(role: Role, job: Job) -> Bool {
  :developer or :admin            | :develop => true
  :editor                         | :protect => true
  :developer or :editor or :admin | :plan    => true
  _                               | _        => false
}

claim every role: Role { may(role, :protect) == (role is :editor) }
claim every job: Job { not may(:viewer, job) }

// The page is sent these answers, so that it offers only what the server would allow.
pub fn is_allowed(user: User, job: Job) -> Bool { may(roles.with_rank(user.role), job) }

pub fn permit(tx: Tx, job: Job) {
  if not may(roles.with_rank(tx.role), job) { fail calls.forbidden(job.refusal) }
}

// The same for a query, which has no Tx.
pub fn permit_user(user: User, job: Job) {
  if not is_allowed(user, job) { fail calls.forbidden(job.refusal) }
}

pub fn may_delete_plan(user_id: Str, rank: Int, saved: SavedPlan) -> Bool {
  role = roles.with_rank(rank)
  role is :admin or (may(role, :plan) and saved.stamp.user_id == user_id)
}

pub fn permit_deleting_plan(db: State, tx: Tx, id: Str) {
  saved = db.plans.get(id) else fail calls.not_found("That plan has been deleted.")
  if not may_delete_plan(tx.user_id, tx.role, saved) {
    fail calls.forbidden(
      "Only the developer or editor who saved a plan, or an admin, can delete it."
    )
  }
}

// ## Rows to read
// These take a User, which an export that's open to visitors doesn't have.

pub fn all_services(db: State, _reader: User) -> List<(Text, SavedService)> {
  claim has_just_these_rows(result, db.services.contents())

  db.services.all_by(it => it.name).to_list()
}

pub fn all_pieces(db: State, _reader: User) -> List<(Text, SavedPiece)> {
  claim has_just_these_rows(result, db.pieces.contents())

  db.pieces.all_by(it => it.title).to_list()
}

spec fn has_just_these_rows<Row>(listed: [(Text, Row)], saved: SpecMap<Text, Row>) -> Bool {
  (every (id, row) in listed { identical(saved.get(id), some(row)) })
    and (every id: Text {
      if saved.has(id) { listed.any(it => it.0 == id) }
    })
}

pub fn all_plans(db: State, _reader: User) -> List<(Text, SavedPlan)> {
  db.plans.all().reversed().to_list()
}

pub fn events(
  db: State,
  _reader: User,
  subject_id: Text?,
  cursor: Str,
  count: Int,
) -> store.Page<(Text, SavedEvent)> {
  if subject_id is some(wanted) {
    about_it = db.events.all_with_key(it => it.subject, wanted)
    return about_it.reversed().page(cursor, count, (id, event) => some((copy id, copy event)))
  }

  db.events.all().reversed().page(cursor, count, (id, event) => some((copy id, copy event)))
}

// ## Rows to change

pub fn service(db: State, tx: Tx, id: Str) -> SavedService {
  permit(tx, :develop)
  db.services.get(id) else fail calls.not_found("That service has been deleted.")
}

pub fn piece(db: State, tx: Tx, id: Str, job: Job) -> SavedPiece {
  permit(tx, job)
  db.pieces.get(id) else fail calls.not_found("That piece has been deleted.")
}
