// What the server saves, and the rules that it follows. Rows are held in memory, and each change is
// synced to a log on disk before the reply is sent.
import server/members
import server/saved_state
import server/store
import ../share/deed { Deed, Subject }
import ../share/names { name_key }
import ../share/piece { PieceDetails, Reason }
import ../share/service { ServiceDetails }
import ./depending { holder_of, is_in_a_loop }
import ./harms
import ./history_rules { has_one_new_entry, is_true_entry }
import ./roles { Role }

// A form shows the message that follows each `where`.
pub type UserName = Text
  where not it.is_blank() and it.char_count() <= 100, "Enter a name of up to 100 characters."

// Who did something, and when.
pub data Stamp { user_id: Text, at: Moment }

pub fn Stamp.new(tx: saved_state.Tx) -> Stamp { Stamp { user_id: tx.user_id, at: tx.now } }

pub data SavedService { details: ServiceDetails, shut_down: Stamp? = none }

pub fn SavedService.needs(self, id: Str) -> Bool { @details.needed_ids.has(id) }

pub data ServiceIndexes { name: store.Index<Text> }

pub ServiceIndexes is store.Indexes<Text, SavedService> {
  fn add_keys(edit self, _id: Text, saved: SavedService) {
    @name.add_unique(name_key(saved.details.name))
  }
}

// A piece has one of these, so it can't be both protected and frozen.
pub type SavedStatus = freezable | protected(stamp: Stamp, reason: Reason) | frozen(Stamp)

pub data SavedPiece { details: PieceDetails, status: SavedStatus = :freezable }

pub fn SavedPiece.is_protected(self) -> Bool { @status is :protected(_, _) }
pub fn SavedPiece.is_frozen(self) -> Bool { @status is :frozen(_) }

pub fn SavedPiece.is_live_on(self, service_id: Str) -> Bool {
  claim result == (@status is not :frozen(_) and @details.service_ids.has(service_id))

  not @is_frozen() and @details.service_ids.has(service_id)
}

pub data PieceIndexes { title: store.Index<Text> }

pub PieceIndexes is store.Indexes<Text, SavedPiece> {
  fn add_keys(edit self, _id: Text, saved: SavedPiece) {
    @title.add_unique(name_key(saved.details.title))
  }
}

pub type PlanName = Text
  where not it.is_blank() and it.char_count() <= 80, "Enter a name of up to 80 characters."

pub data SavedPlan { name: PlanName, piece_ids: List<Text>, stamp: Stamp }

pub data SavedEvent { stamp: Stamp, subject: Subject, deed: Deed }

pub data EventIndexes { subject: store.Index<Text> }

pub EventIndexes is store.Indexes<Text, SavedEvent> {
  fn add_keys(edit self, _id: Text, event: SavedEvent) { @subject.add(event.subject.id) }
}

// Every table is keyed by id.
pub type State {
  // Show these to others, and not email addresses.
  pub names: store.Table<Text, UserName> = store.Table(),
  pub services: store.Table<Text, SavedService, store.InMemory, ServiceIndexes> = store.Table(),
  pub pieces: store.Table<Text, SavedPiece, store.InMemory, PieceIndexes> = store.Table(),
  pub plans: store.Table<Text, SavedPlan> = store.Table(),
  pub events: store.Table<Text, SavedEvent, store.InMemory, EventIndexes> = store.Table(),

  // Who last sent each open invitation, by the invited member's id. One that was sent before this
  // table was added has no row.
  pub inviters: store.Table<Text, Text> = store.Table(),
}

pub State is store.Tables

pub const database = saved_state.Database<State>.new()

// Users sign in with an email address that they've shown is theirs. Their session is in a cookie.
pub const store_options: saved_state.Options = saved_state.Options {
  members: members.Options {
    token_transport: :cookie,
    names: :confirmed_emails,
    // This lets an admin who leaves be removed by another.
    top_role: Role.admin.rank(),
  },
}

pub State is saved_state.Stored {
  keeps_members = true
  keeps_jobs = true
  staff_role = Role.admin.rank()  // Only an admin can call an export that takes `Staff`.

  // This runs after every change, and if a rule is broken, nothing is saved. Each `proved require`
  // also has `stet prove` show that no mutation can break its rule.
  fn rules(before: State, after: State, edit tx: saved_state.Tx) {
    State { names, services, pieces, plans, events, inviters } = after
    is_admin = tx.role >= Role.admin.rank()
    is_editor = tx.role == Role.editor.rank()
    is_developer = is_admin or tx.role == Role.developer.rank()

    only_own_name = names.all_changes(before.names, (member_id, _, _) => member_id == tx.user_id)
    kept_names =
      tx.keeps_rule("only an admin can set someone else's name", only_own_name or is_admin)
    proved require kept_names

    own_invitations = inviters.all_new_values(before.inviters, id => id, id => id == tx.user_id)
    tx.guard_rule("an invitation belongs to whoever sent it", own_invitations)

    // A change to an account touches no row here, so this looks at them all.
    are_from_admins = inviters.all().values().all(id => {
      tx.members.get(id) is some(it) and it.role >= Role.admin.rank() and not it.disabled
    })
      and inviters.all_changes(
        before.inviters,
        (id, _, now) => now is not none or tx.members.get(id)?.invited != true,
      )
    tx.guard_rule("an open invitation's sender is still an admin", are_from_admins)

    by_developer = services.all_changes(before.services, (_, _, _) => is_developer)
      and pieces.all_changes(
        before.pieces,
        (_, was, now) => is_developer or was?.details == now?.details,
      )
    kept_by_developer = tx.keeps_rule("only a developer lists services and pieces", by_developer)
    proved require kept_by_developer

    frozen_by_developer = pieces.all_changes(
      before.pieces,
      (_, was, now) => is_developer or freezing_of(was) == freezing_of(now),
    )
    kept_freezing = tx.keeps_rule("only a developer freezes or thaws a piece", frozen_by_developer)
    proved require kept_freezing

    by_editor = pieces.all_changes(
      before.pieces,
      (_, was, now) => is_editor or protection_of(was) == protection_of(now),
    )
    kept_by_editor = tx.keeps_rule("only an editor adds or lifts a protection", by_editor)
    proved require kept_by_editor

    left_intact = pieces.all_changes(
      before.pieces,
      (_, was, now) => protection_of(was) is none or is_intact(was, now),
    )
    kept_intact =
      tx.keeps_rule("a protected piece isn't frozen, deleted or hollowed out", left_intact)
    proved require kept_intact

    none_cut_off = services.all_changes(
      before.services,
      (id, was, now) => not loses_a_need(was, now) or holder_of(before, id) is none,
    )
    kept_needs = tx.keeps_rule("nothing is cut off from a protected piece", none_cut_off)
    proved require kept_needs

    // `harms.live_pieces_keep_working` adds that all of that is still running.
    proof harms.held_routes_last(before, after)
    proved require if left_intact and none_cut_off { harms.cuts_nothing_off(before, after) }

    own_plans = plans.all_changes(before.plans, (_, _, _) => is_developer or is_editor)
      and plans.all_old_rows(before.plans, it => is_admin or it.stamp.user_id == tx.user_id)
      and plans.all_new_values(before.plans, it => it.stamp.user_id, id => id == tx.user_id)
    kept_plans = tx.keeps_rule("developers and editors change only their own plans", own_plans)
    proved require kept_plans

    is_honest = events.all_old_rows(before.events, _ => false)
      and events.all_new_values(before.events, it => it.stamp.user_id, id => id == tx.user_id)
    kept_history = tx.keeps_rule("the history is only added to, and in one's own name", is_honest)
    proved require kept_history

    own_stamp = Stamp { user_id: tx.user_id, at: tx.now }
    is_signed = pieces.all_changes(before.pieces, (_, was, now) => {
      was?.status == now?.status or (stamp_of(now) else own_stamp) == own_stamp
    })
      and services.all_new_values(
        before.services,
        it => it.shut_down,
        it => it is none or it == own_stamp,
      )
      and plans.all_new_values(before.plans, it => it.stamp, it => it == own_stamp)
      and events.all_new_values(before.events, it => it.stamp, it => it == own_stamp)
    kept_signed = tx.keeps_rule("a new stamp has the caller and the time of the call", is_signed)
    proved require kept_signed

    is_recorded = pieces.all_changes(
      before.pieces,
      (id, _, _) => has_one_new_entry(before, after, id),
    ) and services.all_changes(before.services, (id, _, _) => has_one_new_entry(before, after, id))
    kept_recorded = tx.keeps_rule("the history has one entry for each change", is_recorded)
    proved require kept_recorded

    is_true = events.all_changes(
      before.events,
      (_, _, now) => now is some(event) and is_true_entry(before, after, event.subject, event.deed),
    )
    kept_true = tx.keeps_rule("the history says what really changed", is_true)
    proved require kept_true

    // `invariants` tests these on the rows that change, and here they're proved of all the rows.
    if not tx.skips_proof {
      proof harms.no_loop_is_made(before, after)
      proved require if harms.lists_running_services(before) { harms.lists_running_services(after) }
      proved require if harms.has_available_needs(before) { harms.has_available_needs(after) }
      proved require if harms.has_no_loop(before) { harms.has_no_loop(after) }
    }
  }

  // A live piece never depends on a service that's gone. Each link on the way can be broken from
  // either side, so it takes two rules.
  fn invariants(before: State, after: State, edit checks: saved_state.Checks) {
    State { services, pieces, .. } = after

    are_running = pieces.all_new_values(
      before.pieces,
      saved => (saved.status is :frozen(_), saved.details.service_ids),
      ((is_frozen, ids)) => is_frozen
        or ids.all(id => services.get(id) is some(used) and used.shut_down is none),
    )
    kept_running = checks.keeps_rule("a live piece's services are running", are_running)
    proved require kept_running

    are_unused = services.all_changes(before.services, (id, was, now) => {
      is_stopping = was is some(earlier)
        and earlier.shut_down is none
        and not (now is some(later) and later.shut_down is none)
      not is_stopping or pieces.all().values().all(saved => not saved.is_live_on(id))
    })

    kept_unused = checks.keeps_rule("a service that a live piece uses keeps running", are_unused)
    proved require kept_unused

    // A frozen piece keeps its services too, since it may be made live again.
    are_listed = pieces.all_new_values(
      before.pieces,
      saved => saved.details.service_ids,
      ids => ids.all(id => services.has(id)),
    )
      and services.all_changes(before.services, (id, _, now) => {
        now is not none or pieces.all().values().all(saved => not saved.details.service_ids.has(id))
      })

    kept_listed = checks.keeps_rule("no piece lists a deleted service", are_listed)
    proved require kept_listed

    are_available = services.all_new_values(
      before.services,
      saved => saved.details.needed_ids,
      ids => ids.all(id => services.has(id)),
    )
      and services.all_new_values(
        before.services,
        saved => (saved.shut_down is none, saved.details.needed_ids),
        ((is_running, ids)) => not is_running
          or ids.all(id => services.get(id) is some(needed) and needed.shut_down is none),
      )

    kept_available =
      checks.keeps_rule("a service's needs are listed, and run while it does", are_available)
    proved require kept_available

    are_unneeded = services.all_changes(before.services, (id, was, now) => match now {
      none => services.all().values().all(it => not it.needs(id))
      some(later) => later.shut_down is none
        or was?.shut_down == later.shut_down
        or services.all().values().all(it => it.shut_down is not none or not it.needs(id))
    })

    kept_unneeded = checks.keeps_rule("a service outlasts those that need it", are_unneeded)
    proved require kept_unneeded

    // Any new loop goes through a service whose needs have changed.
    has_no_loop = services.all_changes(before.services, (id, was, now) => {
      was?.details.needed_ids == now?.details.needed_ids or not is_in_a_loop(after, id)
    })

    kept_no_loop = checks.keeps_rule("needs never form a loop", has_no_loop)
    proved require kept_no_loop
  }
}

// ## What the rules look at
// A row is none before it's added, and after it's removed. The mutations don't call these, so that
// one slip can't be in both a rule and the code that it checks.

fn protection_of(row: SavedPiece?) -> (Stamp, Reason)? {
  if row?.status is some(:protected(stamp, reason)) { (stamp, reason) } else { none }
}

fn freezing_of(row: SavedPiece?) -> Stamp? {
  if row?.status is some(:frozen(stamp)) { stamp } else { none }
}

fn stamp_of(row: SavedPiece?) -> Stamp? {
  match (try row).status {
    :freezable => none
    :protected(stamp, _) | :frozen(stamp) => stamp
  }
}

fn is_intact(was: SavedPiece?, now: SavedPiece?) -> Bool {
  was is some(earlier)
    and now is some(later)
    and later.status is not :frozen(_)
    and later.details.title == earlier.details.title
    and later.details.link == earlier.details.link
    and earlier.details.service_ids.all(id => later.details.service_ids.has(id))
}

fn loses_a_need(was: SavedService?, now: SavedService?) -> Bool {
  was is some(earlier)
    and earlier.details.needed_ids.any(
      id => not (now is some(later) and later.details.needed_ids.has(id))
    )
}
