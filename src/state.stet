// What the server saves, and the rules that it follows. Rows are held in memory, and each change is
// synced to a log on disk before the reply is sent.
part state_rules

import server/members
import server/saved_state
import server/store
import ../share/deed { Deed, Subject }
import ../share/names { name_key }
import ../share/piece { PieceDetails, Reason }
import ../share/service { ServiceDetails }
import ./depending { holder_of, is_in_a_loop }
import ./harms
import ./history_rules { has_one_new_entry, is_true_entry }
import ./roles { Role }

// A form shows the message that follows each `where`.
pub type UserName = Text
  where not it.is_blank() and it.char_count() <= 100, "Enter a name of up to 100 characters."

// Who did something, and when.
pub data Stamp { user_id: Text, at: Moment }

pub fn Stamp.new(tx: saved_state.Tx) -> Stamp { Stamp { user_id: tx.user_id, at: tx.now } }

pub data SavedService { details: ServiceDetails, shut_down: Stamp? = none }

pub fn SavedService.needs(self, id: Str) -> Bool { @details.needed_ids.has(id) }

pub data ServiceIndexes { name: store.Index<Text> }

pub ServiceIndexes is store.Indexes<Text, SavedService> {
  fn add_keys(edit self, _id: Text, saved: SavedService) {
    @name.add_unique(name_key(saved.details.name))
  }
}

// A piece has one of these, so it can't be both protected and frozen.
pub type SavedStatus = freezable | protected(stamp: Stamp, reason: Reason) | frozen(Stamp)

pub data SavedPiece { details: PieceDetails, status: SavedStatus = :freezable }

pub fn SavedPiece.is_protected(self) -> Bool { @status is :protected(_, _) }
pub fn SavedPiece.is_frozen(self) -> Bool { @status is :frozen(_) }

pub fn SavedPiece.is_live_on(self, service_id: Str) -> Bool {
  claim result == (@status is not :frozen(_) and @details.service_ids.has(service_id))

  not @is_frozen() and @details.service_ids.has(service_id)
}

pub data PieceIndexes { title: store.Index<Text> }

pub PieceIndexes is store.Indexes<Text, SavedPiece> {
  fn add_keys(edit self, _id: Text, saved: SavedPiece) {
    @title.add_unique(name_key(saved.details.title))
  }
}

pub type PlanName = Text
  where not it.is_blank() and it.char_count() <= 80, "Enter a name of up to 80 characters."

pub data SavedPlan { name: PlanName, piece_ids: List<Text>, stamp: Stamp }

pub data SavedEvent { stamp: Stamp, subject: Subject, deed: Deed }

pub data EventIndexes { subject: store.Index<Text> }

pub EventIndexes is store.Indexes<Text, SavedEvent> {
  fn add_keys(edit self, _id: Text, event: SavedEvent) { @subject.add(event.subject.id) }
}

// Every table is keyed by id.
pub type State {
  // Show these to others, and not email addresses.
  pub names: store.Table<Text, UserName> = store.Table(),
  pub services: store.Table<Text, SavedService, store.InMemory, ServiceIndexes> = store.Table(),
  pub pieces: store.Table<Text, SavedPiece, store.InMemory, PieceIndexes> = store.Table(),
  pub plans: store.Table<Text, SavedPlan> = store.Table(),
  pub events: store.Table<Text, SavedEvent, store.InMemory, EventIndexes> = store.Table(),

  // Who last sent each open invitation, by the invited member's id. One that was sent before this
  // table was added has no row.
  pub inviters: store.Table<Text, Text> = store.Table(),
}

pub State is store.Tables

pub const database = saved_state.Database<State>.new()

// Users sign in with an email address that they've shown is theirs. Their session is in a cookie.
pub const store_options: saved_state.Options = saved_state.Options {
  members: members.Options {
    token_transport: :cookie,
    names: :confirmed_emails,
    // This lets an admin who leaves be removed by another.
    top_role: Role.admin.rank(),
  },
}

pub State is saved_state.Stored {
  keeps_members = true
  keeps_jobs = true
  staff_role = Role.admin.rank()  // Only an admin can call an export that takes `Staff`.

  // This runs after every change, and if a rule is broken, nothing is saved. A `keeps_rule` is also
  // proved of every mutation, by the `proved require` under it, and a `guard_rule` is only checked.
  // What each rule tests is in state_rules.stet, under the same heading.
  fn rules(before: State, after: State, edit tx: saved_state.Tx) {
    // A new table won't compile until it's listed here, so give it its rules then.
    State { names: _, services: _, pieces: _, plans: _, events: _, inviters: _ } = after

    // ## Names
    kept_names =
      tx.keeps_rule("only an admin can set someone else's name", may_set_names(before, after, tx))
    proved require kept_names

    // ## Pieces and services
    kept_by_developer =
      tx.keeps_rule("only a developer lists services and pieces", may_list(before, after, tx))
    proved require kept_by_developer

    kept_freezing =
      tx.keeps_rule("only a developer freezes or thaws a piece", may_freeze(before, after, tx))
    proved require kept_freezing

    // ## Protections
    kept_by_editor =
      tx.keeps_rule("only an editor adds or lifts a protection", may_protect(before, after, tx))
    proved require kept_by_editor

    left_intact = leaves_protected_intact(before, after)
    kept_intact =
      tx.keeps_rule("a protected piece isn't frozen, deleted or hollowed out", left_intact)
    proved require kept_intact

    none_cut_off = leaves_held_needs(before, after)
    kept_needs = tx.keeps_rule("nothing is cut off from a protected piece", none_cut_off)
    proved require kept_needs

    // ## Plans
    kept_plans = tx.keeps_rule(
      "developers and editors change only their own plans",
      may_change_plans(before, after, tx),
    )
    proved require kept_plans

    // ## The history
    kept_history = tx.keeps_rule(
      "the history is only added to, and in one's own name",
      only_adds_own_entries(before, after, tx),
    )
    proved require kept_history

    kept_signed = tx.keeps_rule(
      "a new stamp has the caller and the time of the call",
      has_own_stamps(before, after, tx),
    )
    proved require kept_signed

    kept_recorded =
      tx.keeps_rule("the history has one entry for each change", records_each_change(before, after))
    proved require kept_recorded

    kept_true =
      tx.keeps_rule("the history says what really changed", adds_true_entries(before, after))
    proved require kept_true

    // ## Invitations
    tx.guard_rule("an invitation belongs to whoever sent it", invites_as_self(before, after, tx))
    tx.guard_rule("an open invitation's sender is still an admin", are_senders_admins(after, tx))
    tx.guard_rule("an open invitation keeps its sender", keeps_senders(before, after, tx))

    // ## What the rules add up to
    rule_out_harms(before, after, tx, left_intact and none_cut_off)
  }

  // A live piece never depends on a service that's gone. Each link on the way can be broken from
  // either side, so it takes two rules.
  fn invariants(before: State, after: State, edit checks: saved_state.Checks) {
    State { services, pieces, .. } = after

    are_running = pieces.all_new_values(
      before.pieces,
      saved => (saved.status is :frozen(_), saved.details.service_ids),
      ((is_frozen, ids)) => is_frozen
        or ids.all(id => services.get(id) is some(used) and used.shut_down is none),
    )
    kept_running = checks.keeps_rule("a live piece's services are running", are_running)
    proved require kept_running

    are_unused = services.all_changes(before.services, (id, was, now) => {
      is_stopping = was is some(earlier)
        and earlier.shut_down is none
        and not (now is some(later) and later.shut_down is none)
      not is_stopping or pieces.all().values().all(saved => not saved.is_live_on(id))
    })

    kept_unused = checks.keeps_rule("a service that a live piece uses keeps running", are_unused)
    proved require kept_unused

    // A frozen piece keeps its services too, since it may be made live again.
    are_listed = pieces.all_new_values(
      before.pieces,
      saved => saved.details.service_ids,
      ids => ids.all(id => services.has(id)),
    )
      and services.all_changes(before.services, (id, _, now) => {
        now is not none or pieces.all().values().all(saved => not saved.details.service_ids.has(id))
      })

    kept_listed = checks.keeps_rule("no piece lists a deleted service", are_listed)
    proved require kept_listed

    are_available = services.all_new_values(
      before.services,
      saved => saved.details.needed_ids,
      ids => ids.all(id => services.has(id)),
    )
      and services.all_new_values(
        before.services,
        saved => (saved.shut_down is none, saved.details.needed_ids),
        ((is_running, ids)) => not is_running
          or ids.all(id => services.get(id) is some(needed) and needed.shut_down is none),
      )

    kept_available =
      checks.keeps_rule("a service's needs are listed, and run while it does", are_available)
    proved require kept_available

    are_unneeded = services.all_changes(before.services, (id, was, now) => match now {
      none => services.all().values().all(it => not it.needs(id))
      some(later) => later.shut_down is none
        or was?.shut_down == later.shut_down
        or services.all().values().all(it => it.shut_down is not none or not it.needs(id))
    })

    kept_unneeded = checks.keeps_rule("a service outlasts those that need it", are_unneeded)
    proved require kept_unneeded

    // Any new loop goes through a service whose needs have changed.
    has_no_loop = services.all_changes(before.services, (id, was, now) => {
      was?.details.needed_ids == now?.details.needed_ids or not is_in_a_loop(after, id)
    })

    kept_no_loop = checks.keeps_rule("needs never form a loop", has_no_loop)
    proved require kept_no_loop
  }
}
