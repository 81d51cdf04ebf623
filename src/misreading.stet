// Signs that a row was split into cells in a way that its writer didn't mean.
import csv
import unicode
import ./numbers { plain_number }

// What a sheet's rows should look like. `headings` are in lower case, and `numbers` has those that
// the import reads a number under.
pub data SheetFormat { separator: csv.Separator, headings: List<Text>, numbers: List<Text> }

// Says what's doubtful about these cells, if anything is.
pub fn SheetFormat.doubt_about(self, cells: [Text]) -> Text? {
  if @may_hide_a_row(cells) { return "A quote in it isn't closed until a later row." }
  number = try @split_number(cells)
  "{number} could be one number or two cells. Put it in quotes, or put a space after the comma. "
    + "Pasting the cells straight from a spreadsheet avoids the doubt."
}

// An unquoted 1,200 is two cells. That's taken as meant only if each is under a number's heading,
// as 2 hours and 310 views often are.
fn SheetFormat.split_number(self, cells: [Text]) -> Text? {
  if @separator != ',' { return none }
  for next in 1..cells.size {
    if not @is_for_a_number(next - 1) or @is_for_a_number(next) { continue }

    // A cell that has a comma of its own was in quotes, so it's whole.
    joined: Text = "{cells[next - 1]},{cells[next]}"
    if joined.bytes.count(it => it == ',') == 1 and is_number(joined) { return joined.trim() }
  }

  none
}

// Two lone quotes, such as ditto marks, make one cell of all that's between them. A real note of
// several lines has no tabs, but it may have commas, so those count only if they line up as rows.
fn SheetFormat.may_hide_a_row(self, cells: [Text]) -> Bool {
  tall = cells.filter(cell => lines_of(cell).size > 1)
  if tall.any(cell => cell.has('\t')) { return true }
  if not tall.any(cell => cell.has(@separator)) { return false }

  lines = @quoted_lines(cells)
  lines.any(line => @has_its_number(line)) or lines.count(line => line.size == @headings.size) > 1
}

// Puts what's in the cells of several lines under the columns that it would have with no quotes.
// The other cells are left blank.
fn SheetFormat.quoted_lines(self, cells: [Text]) -> List<List<Str>> {
  var lines: List<List<Str>> = [[]]
  for cell in cells {
    parts = lines_of(cell)
    for at, part in parts {
      if at > 0 { lines.push([]) }
      edit line = lines[lines.size - 1]
      if parts.size == 1 { line.push("") } else { line.append(part.split(@separator).list()) }
    }
  }

  lines
}

fn SheetFormat.has_its_number(self, line: [Str]) -> Bool {
  for column, cell in line {
    if @is_for_a_number(column) and is_number(cell) { return true }
  }

  false
}

fn SheetFormat.is_for_a_number(self, column: Int) -> Bool {
  @headings.get(column) is some(heading) and @numbers.has(heading)
}

fn is_number(cell: Str) -> Bool { plain_number(unicode.trim(cell))?.to_float() is not none }

fn lines_of(cell: Str) -> List<Str> {
  cell.split('\n').list().flat_map(line => line.split('\r').list())
}
