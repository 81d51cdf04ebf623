// What the history says was done, and to what.
import ./units { Usd }

pub type Deed =
  | added
  | edited
  | deleted
  | protected(reason: Text)
  | lifted
  | frozen
  | thawed
  | shut_down(monthly_cost: Usd)
  | restored

pub type SubjectKind = piece | service

// This has the name as it was then, so it still reads well after a renaming or a deletion.
pub data Subject { kind: SubjectKind, id: Text, name: Text }
