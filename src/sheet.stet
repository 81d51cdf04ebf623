// Reads rows that were pasted from a spreadsheet or a CSV file.
import calls { CallError }
import csv
import unicode
import ../share/column { Column }
import ./misreading { SheetFormat }

pub type Sheet { pub readonly rows: List<Row>, pub readonly filled_columns: List<Column> }

// `cells` has the cells that aren't blank, from left to right. Each is under its `cell_key`, which
// is its heading in lower case, or a made-up key such as " 3" if its column has no heading.
pub type Row { number: Int, pub readonly cells: Map<Text, Text> }

// Blank rows are skipped, but still counted. The first of the others has the headings, and
// `numbers` lists those that the caller reads a number under.
pub fn read(pasted: Str, numbers: List<Text>) -> Sheet {
  // The rows would mislead a guess, since a cost such as $1,200 can put a comma in each of them.
  top_line = pasted.lines().first_where(has_content) else ""
  separator: csv.Separator = if top_line.has('\t') { '\t' } else { csv.guess_separator(top_line) }

  // Headlines often have quotes in them, which a spreadsheet copies as they are.
  text = csv.repair(pasted, separator, csv.Leniency { quotes: :allow_stray })
  var reader = csv.reader_with_blank_lines(text, separator)
  lines = reader.read_all() catch error {
    fail calls.invalid("That can't be read as a table: {error}")
  }

  too_short = calls.invalid("Paste the headings, and at least one row under them.")
  top = lines.find_where(cells => cells.any(cell => not unicode.trim(cell).is_empty()))
    else fail too_short
  found = filled_rows(lines, top)
  if found.is_empty() { fail too_short }

  format = SheetFormat { separator, headings: lines[top].map(heading_key), numbers }
  for at, cells in lines {
    if format.doubt_about(cells) is some(doubt) { fail problem_in(at + 1, doubt) }
  }

  Sheet { rows: found, filled_columns: filled_columns(lines[top], lines[top + 1..]) }
}

// The separator isn't known yet, so a blank row may be written with any of them.
fn has_content(line: Str) -> Bool {
  line.chars.any(it => not it.is_space() and it is not ',' | ';' | '|' | '"' | '\u{feff}')
}

fn filled_columns(headings: [Text], lines: [List<Text>]) -> List<Column> {
  claim every at, heading in headings {
    result.has(Column { number: at + 1, heading: unicode.trim(heading) })
      == lines.any(cells => is_filled(cells, at))
  }

  var filled = Set<Int>()
  for done, cells in lines {
    invariant every at: Int { filled.has(at) == lines[..done].any(it => is_filled(it, at)) }

    spec earlier = filled
    for at in 0..cells.size {
      invariant every other: Int {
        filled.has(other) == (earlier.has(other) or (other < at and is_filled(cells, other)))
      }

      if is_filled(cells, at) { filled.add(at) }
    }
  }

  List
    .filled_by(headings.size, at => Column { number: at + 1, heading: unicode.trim(headings[at]) })
    .filter(it => filled.has(it.number - 1))
}

fn is_filled(cells: [Text], at: Int) -> Bool {
  cells.get(at) is some(cell) and not unicode.trim(cell).is_empty()
}

// The filled columns whose headings aren't among these, which are in lower case.
pub fn Sheet.columns_besides(self, headings: [Text]) -> List<Column> {
  @filled_columns.filter(it => not headings.has(heading_key(it.heading)))
}

fn filled_rows(lines: [List<Text>], top: Size) -> List<Row> {
  claim if succeeds { are_rows_of(result, lines, top, lines.size) }

  var found = List<Row>()
  for at in top + 1..lines.size {
    invariant are_rows_of(found, lines, top, at)

    row = labeled(at + 1, lines[top], lines[at])
    if not row.cells.is_empty() { found.push(row) }
  }

  found
}

// Under the headings at `top`, each of the first `count` lines is exactly one row, unless it's
// blank.
spec fn are_rows_of(found: [Row], lines: [List<Text>], top: Size, count: Int) -> Bool {
  found.all_distinct(row => row.number)
    and (every row in found {
      top + 2 <= row.number <= min(count, lines.size)
        and has_cells(row, lines[top], lines[row.number - 1])
    })
    and (every at in top + 1..min(count, lines.size) {
      lines[at].all(cell => unicode.trim(cell).is_empty()) or found.any(row => row.number == at + 1)
    })
}

// Each cell that isn't blank is under its own heading, and there are no others.
spec fn has_cells(row: Row, headings: [Text], cells: [Text]) -> Bool {
  row.cells.size == cells.count(cell => not unicode.trim(cell).is_empty())
    and every column, cell in cells {
      unicode.trim(cell).is_empty()
        or (column < headings.size
          and row.cells.get(cell_key(headings, column)) == unicode.trim(cell))
    }
}

pub fn heading_key(heading: Str) -> Text { unicode.lower(unicode.trim(heading)) }

// Each column with no heading gets a key of its own, whose space keeps it apart from any heading.
fn cell_key(headings: [Text], column: Int) -> Text {
  key = heading_key(headings[column])
  if key.is_empty() { " {column}" } else { key }
}

fn labeled(number: Int, headings: [Text], cells: [Text]) -> Row {
  claim if succeeds {
    result.number == number and has_cells(result, headings, cells)
  }

  var row = Row { number, cells: Map() }
  for column, cell in cells {
    value = unicode.trim(cell)
    if value.is_empty() { continue }

    // An unquoted 1,200 in a CSV file would otherwise be read as 1, even if the last cell is blank.
    if cells.size > headings.size {
      fail row.problem("It has more cells than there are headings.")
    }

    key = cell_key(headings, column)
    if row.cells.has(key) { fail row.problem("It has two cells under “{key}”.") }
    row.cells[key] = value
  }

  row
}

pub fn Row.problem(self, message: Str) -> CallError { problem_in(@number, message) }

fn problem_in(number: Int, message: Str) -> CallError {
  calls.invalid("Row {number}: {message} Nothing was imported.")
}

pub fn Row.cells_after(self, heading: Str) -> List<Text> {
  at = @cells.keys().find_where(it => it == heading) else return []
  copy @cells.values()[at + 1..]
}

// A blank cell is none, and one that `parse` can't read refuses the import.
pub fn Row.optional<T: Owned>(self, heading: Str, wanted: Str, parse: fn(Str) -> T?) -> T? {
  cell = try @cells.get(heading)
  some(parse(cell) else fail @problem("“{heading}” needs {wanted}."))
}

pub fn Row.required<T: Owned>(self, heading: Str, wanted: Str, parse: fn(Str) -> T?) -> T {
  @optional(heading, wanted, parse) else fail @missing(heading)
}

pub fn Row.missing(self, heading: Str) -> CallError {
  @problem("There's nothing under “{heading}”.")
}
