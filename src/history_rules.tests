// Each kind of change is given every entry that it could have, and only the true one may pass.
import ../share/deed { SubjectKind }
import ./roles { Role }
import ./state { SavedEvent }
import ./testing/saved_rows { a_piece, a_service, rule_broken_by, stamp }

// Something that Ann does to a row of `starting_state`, which is none if she deletes it.
type Change = piece(id: Text, row: SavedPiece?) | service(id: Text, row: SavedService?)

fn changes() -> List<(Role, Change, Text, Deed)> {
  live = a_piece("Live", ["tiles"])
  [
    (:developer, :piece("new", a_piece("New", [])), "New", :added),
    (:developer, :piece("live", a_piece("Renamed", [])), "Renamed", :edited),
    (:developer, :piece("live", none), "Live", :deleted),
    (
      :editor,
      :piece("live", SavedPiece { ..live, status: :protected(stamp, "A") }),
      "Live",
      :protected("A"),
    ),
    (:editor, :piece("protected", a_piece("Protected", ["tiles"])), "Protected", :lifted),
    (:developer, :piece("live", SavedPiece { ..live, status: :frozen(stamp) }), "Live", :frozen),
    (:developer, :piece("frozen", a_piece("Frozen", ["unused"])), "Frozen", :thawed),
    (:developer, :service("new", a_service("New")), "New", :added),
    (:developer, :service("tiles", a_service("Renamed")), "Renamed", :edited),
    (:developer, :service("unlisted", none), "Unlisted", :deleted),
    (
      :developer,
      :service("unused", SavedService { ..a_service("Unused"), shut_down: stamp }),
      "Unused",
      :shut_down(100),
    ),
    (:developer, :service("stopped", a_service("Stopped")), "Stopped", :restored),
  ]
}

const deeds: List<Deed> = [
  :added, :edited, :deleted, :protected("A"), :protected("B"), :lifted, :frozen, :thawed,
  :shut_down(100), :shut_down(1), :restored,
]

const miscounted = "the history has one entry for each change"
const untrue = "the history says what really changed"

fn Change.subject(self, name: Str) -> Subject {
  match self {
    :piece(id, _) => Subject { kind: :piece, id, name }
    :service(id, _) => Subject { kind: :service, id, name }
  }
}

fn verdict(role: Role, change: Change, entries: [(Subject, Deed)]) -> Text? {
  rule_broken_by(role, db => {
    match change {
      :piece(id, some(row)) => db.pieces.put(id, row)
      :piece(id, none) => db.pieces.remove(id)
      :service(id, some(row)) => db.services.put(id, row)
      :service(id, none) => db.services.remove(id)
    }

    for at, (subject, deed) in entries {
      db.events.insert("{at}", SavedEvent { stamp, subject, deed })
    }
  })
}

test "a change has one entry, and no more" {
  for (role, change, name, deed) in changes() {
    entry = (change.subject(name), deed)
    expect verdict(role, change, [entry]) is none
    expect verdict(role, change, []) == miscounted
    expect verdict(role, change, [entry, entry]) == miscounted
  }
}

test "an entry can't have the wrong deed, name or kind" {
  for (role, change, name, deed) in changes() {
    subject = change.subject(name)
    for other in deeds.filter(it => it != deed) {
      expect verdict(role, change, [(subject, other)]) == untrue
    }

    kind: SubjectKind = if subject.kind is :piece { :service } else { :piece }
    expect verdict(role, change, [(Subject { ..subject, kind }, deed)]) == untrue
    expect verdict(role, change, [(change.subject("Other"), deed)]) == untrue
  }
}

test "no entry is true of a row that hasn't changed, or of one that's changed in two ways" {
  stopped = SavedService { ..a_service("Other"), shut_down: stamp }
  frozen = SavedPiece { ..a_piece("Other", []), status: :frozen(stamp) }
  untellable: List<(Change, Text)> = [
    (:piece("live", a_piece("Live", ["tiles"])), "Live"),
    (:service("tiles", a_service("Tiles")), "Tiles"),
    (:piece("gone", none), "Gone"),
    (:service("gone", none), "Gone"),
    (:piece("live", frozen), "Other"),
    (:piece("new", frozen), "Other"),
    (:service("unused", stopped), "Other"),
    (:service("new", stopped), "Other"),
  ]

  for (change, name) in untellable {
    for deed in deeds {
      expect verdict(:developer, change, [(change.subject(name), deed)]) == untrue
    }
  }
}
