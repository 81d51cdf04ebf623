// A plan is a ticked set that's been saved for the rest of the desk to see. It keeps only the
// pieces' ids, so its figures are always worked out afresh.
import calls
import server/backend { Tx, User }
import ../share/mark { Mark }
import ./access
import ./effects { callers_stamp, sets_plan }
import ./inventory { is_mark_of, shown_mark }
import ./state { SavedPlan, Stamp, State }

pub type PlanName = state.PlanName

pub data Plan { key id: Text, name: Text, piece_ids: List<Text>, mark: Mark, may_delete: Bool }

// Gives the newest first.
export query list(user: User, db: State) -> List<Plan> {
  claim succeeds and result.all(plan => is_plan_as_saved(plan, db))
  claim succeeds and result.size == db.plans.size() and result.all_distinct(plan => plan.id)

  access.all_plans(db, user).map(((id, saved)) => Plan {
    id,
    name: saved.name,
    piece_ids: saved.piece_ids,
    mark: shown_mark(db, saved.stamp),
    may_delete: access.may_delete_plan(user.id, user.role, saved),
  })
}

spec fn is_plan_as_saved(plan: Plan, db: State) -> Bool {
  saved = db.plans.row(plan.id) else return false
  plan.name == saved.name
    and plan.piece_ids == saved.piece_ids
    and is_mark_of(plan.mark, saved.stamp, db)
}

export mutation add(edit db: State, edit tx: Tx, piece_ids: List<Text>, name: PlanName) -> Text {
  claim if succeeds {
    not (old db).plans.has(result)
      and sets_plan(old db, db, result, SavedPlan { name, piece_ids, stamp: callers_stamp(old tx) })
  }

  access.permit(tx, :plan)
  if piece_ids.is_empty() { fail calls.invalid("Tick at least one piece first.") }
  if piece_ids.any(piece_id => not db.pieces.has(piece_id)) {
    fail calls.invalid("One of those pieces has been deleted.")
  }

  id = tx.new_id()
  db.plans.insert(id, SavedPlan { name, piece_ids, stamp: Stamp(tx) })
  id
}

// A plan is never edited, so its id is enough to say what the person saw.
export mutation delete(edit db: State, edit tx: Tx, id: Text) {
  claim if succeeds { sets_plan(old db, db, id, none) }

  access.permit_deleting_plan(db, tx, id)
  db.plans.remove(id)
}
