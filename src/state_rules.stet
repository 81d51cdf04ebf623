// What each rule in `State.rules` tests, of a change from `before` to `after`. A row is none before
// it's added, and after it's removed.
//
// The mutations don't call these, so that one slip can't be in both a rule and the code that it
// checks.
part of state

fn is_admin(tx: saved_state.Tx) -> Bool { tx.role >= Role.admin.rank() }
fn is_editor(tx: saved_state.Tx) -> Bool { tx.role == Role.editor.rank() }
fn is_developer(tx: saved_state.Tx) -> Bool { is_admin(tx) or tx.role == Role.developer.rank() }

// ## Names

fn may_set_names(before: State, after: State, tx: saved_state.Tx) -> Bool {
  after.names.all_changes(before.names, (member_id, _, _) => member_id == tx.user_id)
    or is_admin(tx)
}

// ## Pieces and services

fn may_list(before: State, after: State, tx: saved_state.Tx) -> Bool {
  after.services.all_changes(before.services, (_, _, _) => is_developer(tx))
    and after.pieces.all_changes(
      before.pieces,
      (_, was, now) => is_developer(tx) or was?.details == now?.details,
    )
}

fn may_freeze(before: State, after: State, tx: saved_state.Tx) -> Bool {
  is_developer(tx)
    or after.pieces.all_changes(
      before.pieces,
      (_, was, now) => freezing_of(was) == freezing_of(now),
    )
}

fn freezing_of(row: SavedPiece?) -> Stamp? {
  if row?.status is some(:frozen(stamp)) { stamp } else { none }
}

// ## Protections

fn may_protect(before: State, after: State, tx: saved_state.Tx) -> Bool {
  is_editor(tx)
    or after.pieces.all_changes(
      before.pieces,
      (_, was, now) => protection_of(was) == protection_of(now),
    )
}

fn leaves_protected_intact(before: State, after: State) -> Bool {
  after.pieces.all_changes(
    before.pieces,
    (_, was, now) => protection_of(was) is none or is_intact(was, now),
  )
}

fn leaves_held_needs(before: State, after: State) -> Bool {
  after.services.all_changes(
    before.services,
    (id, was, now) => not loses_a_need(was, now) or holder_of(before, id) is none,
  )
}

fn protection_of(row: SavedPiece?) -> (Stamp, Reason)? {
  if row?.status is some(:protected(stamp, reason)) { (stamp, reason) } else { none }
}

fn is_intact(was: SavedPiece?, now: SavedPiece?) -> Bool {
  was is some(earlier)
    and now is some(later)
    and later.status is not :frozen(_)
    and later.details.title == earlier.details.title
    and later.details.link == earlier.details.link
    and earlier.details.service_ids.all(id => later.details.service_ids.has(id))
}

fn loses_a_need(was: SavedService?, now: SavedService?) -> Bool {
  was is some(earlier)
    and earlier.details.needed_ids.any(
      id => not (now is some(later) and later.details.needed_ids.has(id))
    )
}

// ## Plans

fn may_change_plans(before: State, after: State, tx: saved_state.Tx) -> Bool {
  after.plans.all_changes(before.plans, (_, _, _) => is_developer(tx) or is_editor(tx))
    and after.plans.all_old_rows(before.plans, it => is_admin(tx) or it.stamp.user_id == tx.user_id)
    and after.plans.all_new_values(before.plans, it => it.stamp.user_id, id => id == tx.user_id)
}

// ## The history

fn only_adds_own_entries(before: State, after: State, tx: saved_state.Tx) -> Bool {
  after.events.all_old_rows(before.events, _ => false)
    and after.events.all_new_values(before.events, it => it.stamp.user_id, id => id == tx.user_id)
}

fn has_own_stamps(before: State, after: State, tx: saved_state.Tx) -> Bool {
  own_stamp = Stamp { user_id: tx.user_id, at: tx.now }
  after.pieces.all_changes(before.pieces, (_, was, now) => {
    was?.status == now?.status or (stamp_of(now) else own_stamp) == own_stamp
  })
    and after.services.all_new_values(
      before.services,
      it => it.shut_down,
      it => it is none or it == own_stamp,
    )
    and after.plans.all_new_values(before.plans, it => it.stamp, it => it == own_stamp)
    and after.events.all_new_values(before.events, it => it.stamp, it => it == own_stamp)
}

fn stamp_of(row: SavedPiece?) -> Stamp? {
  match (try row).status {
    :freezable => none
    :protected(stamp, _) | :frozen(stamp) => stamp
  }
}

fn records_each_change(before: State, after: State) -> Bool {
  after.pieces.all_changes(before.pieces, (id, _, _) => has_one_new_entry(before, after, id))
    and after.services.all_changes(
      before.services,
      (id, _, _) => has_one_new_entry(before, after, id),
    )
}

fn adds_true_entries(before: State, after: State) -> Bool {
  after.events.all_changes(
    before.events,
    (_, _, now) => now is some(event) and is_true_entry(before, after, event.subject, event.deed),
  )
}

// ## Invitations

fn invites_as_self(before: State, after: State, tx: saved_state.Tx) -> Bool {
  after.inviters.all_new_values(before.inviters, id => id, id => id == tx.user_id)
}

// A change to an account touches no row of `inviters`, so this looks at them all.
fn are_senders_admins(after: State, tx: saved_state.Tx) -> Bool {
  after.inviters.all().values().all(id => {
    tx.members.get(id) is some(it) and it.role >= Role.admin.rank() and not it.disabled
  })
}

// An open invitation that lost its row would escape the rule above.
fn keeps_senders(before: State, after: State, tx: saved_state.Tx) -> Bool {
  after.inviters.all_changes(
    before.inviters,
    (id, _, now) => now is not none or tx.members.get(id)?.invited != true,
  )
}

// ## What the rules add up to

// This checks nothing as the server runs. It has `stet prove` show that no mutation does any of the
// harms in harms.stet. `keeps_protections` says whether the change passed `leaves_protected_intact`
// and `leaves_held_needs`. Calling those here would need a proof that they never panic.
fn rule_out_harms(before: State, after: State, tx: saved_state.Tx, keeps_protections: Bool) {
  // `harms.live_pieces_keep_working` adds that all of that is still running.
  proof harms.held_routes_last(before, after)
  proved require if keeps_protections { harms.cuts_nothing_off(before, after) }

  // The invariants test these on the rows that change, and here they're proved of all the rows.
  if not tx.skips_proof {
    proof harms.no_loop_is_made(before, after)
    proved require if harms.lists_running_services(before) { harms.lists_running_services(after) }
    proved require if harms.has_available_needs(before) { harms.has_available_needs(after) }
    proved require if harms.has_no_loop(before) { harms.has_no_loop(after) }
  }
}
