// A column of a pasted sheet. The first is number 1, and `heading` is trimmed.
pub data Column { key number: Int, heading: Text }

pub fn Column.label(self) -> Text {
  if @heading.is_empty() {
    "column {@number} (no heading)"
  } else {
    "“{@heading}” (column {@number})"
  }
}
