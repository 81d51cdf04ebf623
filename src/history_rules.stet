// What `State.rules` asks of the history. No mutation calls these, so that one slip can't be in
// both a rule and the code that it checks.
part proofs/history_rules

import ../share/deed { Deed, Subject }
import ./state { SavedEvent, SavedPiece, SavedService, State }

// A table counts no higher than this.
const max_count = 1 << 50

pub fn has_one_new_entry(before: State, after: State, id: Str) -> Bool {
  count_entries(after, id) == min(count_entries(before, id) + 1, max_count)
}

fn count_entries(db: State, id: Str) -> Int {
  claim result == min(entry_count(db, id), max_count)

  count = db.events.count_by(it => it.subject, id)
  prove count == min(entries_about(db.events.contents(), id).size(), max_count)
  proof count_is_sum(db.events.contents(), id)
  count
}

// Whether the entry names its subject rightly, and tells all that this change did to it.
pub fn is_true_entry(before: State, after: State, subject: Subject, deed: Deed) -> Bool {
  (id, name) = (subject.id, subject.name)
  match subject.kind {
    :piece => tells_of_piece(deed, name, before.pieces.get(id), after.pieces.get(id))
    :service => tells_of_service(deed, name, before.services.get(id), after.services.get(id))
  }
}

fn tells_of_piece(deed: Deed, title: Str, before: SavedPiece?, after: SavedPiece?) -> Bool {
  match (before, after) {
    (none, none) => false
    (none, some(now)) => deed is :added and title == now.details.title and now.status is :freezable
    (some(was), none) => deed is :deleted and title == was.details.title
    (some(was), some(now)) => {
      is_status_told = match deed {
        :edited => now.status == was.status
        :protected(reason) =>
          now.status != was.status and now.status is :protected(_, saved) and saved == reason
        :lifted => was.status is :protected(_, _) and now.status is :freezable
        :frozen => now.status != was.status and now.status is :frozen(_)
        :thawed => was.status is :frozen(_) and now.status is :freezable
        :added | :deleted | :shut_down(_) | :restored => false
      }

      is_status_told
        and title == now.details.title
        and (deed is :edited) == (now.details != was.details)
    }
  }
}

fn tells_of_service(deed: Deed, name: Str, before: SavedService?, after: SavedService?) -> Bool {
  match (before, after) {
    (none, none) => false
    (none, some(now)) => deed is :added and name == now.details.name and now.shut_down is none
    (some(was), none) => deed is :deleted and name == was.details.name
    (some(was), some(now)) => {
      is_status_told = match deed {
        :edited => now.shut_down == was.shut_down
        :shut_down(cost) => now.shut_down != was.shut_down
          and now.shut_down is not none
          and cost == now.details.monthly_cost
        :restored => was.shut_down is not none and now.shut_down is none
        :added | :deleted | :protected(_) | :lifted | :frozen | :thawed => false
      }

      is_status_told
        and name == now.details.name
        and (deed is :edited) == (now.details != was.details)
    }
  }
}
