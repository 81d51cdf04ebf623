// Carries the history's rules through a loop that changes many rows.
part of history_rules

// Each row that has changed since `start` has one new entry, and each new entry is true.
pub spec fn is_history_in_step(start: State, now: State) -> Bool {
  (every id: Text {
    entry_count(now, id) == entry_count(start, id) + Int(not is_untouched(start, now, id))
  })
    and (every id: Text {
      identical(now.events.row(id), start.events.row(id))
        or (now.events.row(id) is some(it) and is_true_entry(start, now, it.subject, it.deed))
    })
}

pub spec fn adds_entry(was: State, now: State, subject: Subject, deed: Deed) -> Bool {
  (every id: Text {
    entry_count(now, id) == entry_count(was, id) + Int(id == subject.id)
  })
    and (every id: Text {
      identical(now.events.row(id), was.events.row(id))
        or (now.events.row(id) is some(it) and it.subject == subject and it.deed == deed)
    })
}

spec fn entry_count(db: State, id: Text) -> Int { db.events.sum(it => Int(it.subject.id == id)) }

spec fn is_untouched(was: State, now: State, id: Text) -> Bool {
  identical(now.pieces.row(id), was.pieces.row(id))
    and identical(now.services.row(id), was.services.row(id))
}

pub proof fn history_stays_in_step(
  start: State,
  was: State,
  now: State,
  subject: Subject,
  deed: Deed,
) {
  require is_history_in_step(start, was) and is_untouched(start, was, subject.id)
  require every id: Text { id == subject.id or is_untouched(was, now, id) }
  require adds_entry(was, now, subject, deed) and is_true_entry(was, now, subject, deed)

  claim is_history_in_step(start, now)
}

// The index counts a subject's entries, and a proof follows them most easily as a sum.
proof fn count_is_sum(events: SpecMap<Text, SavedEvent>, id: Text) {
  decreases events.size()
  claim entries_about(events, id).size()
    == events.entry_list().sum(it => Int(it.value.subject.id == id))

  if events.entry_list().first() is some(first) {
    rest = events.without(first.key)
    count_is_sum(rest, id)
    prove entries_about(events, id).size()
      == entries_about(rest, id).size() + Int(first.value.subject.id == id)
  }
}

spec fn entries_about(events: SpecMap<Text, SavedEvent>, id: Text) -> SpecMap<Text, SavedEvent> {
  events.filter((_, it) => it.subject.id == id)
}
