// Each test draws records, writes them out as a spreadsheet would, and expects the same ones back.
import server/backend { Tx }
import server/saved_state
import ../share/column { Column }
import ../share/listing { Listing }
import ../share/names { name_key }
import ../share/piece { FreezingHours, Link, PieceDetails, Views, Year }
import ../share/service { MonthlyCost, ServiceDetails }
import ../share/units { Usd }
import ./importing
import ./roles { Role }
import ./sheet
import ./state { SavedPiece, SavedService, State }
import ./testing/saved_rows { a_service }

type Choice = Int where 0 <= it < 8
type SeparatorNumber = Int where 0 <= it < 3

const separators: List<Text> = [",", "\t", ";"]

const awkward_words: List<Text> = [
  "Maps",
  "a, b",
  "a; b",
  `the "big" one`,
  `"Open`,
  "a|b",
  "1,200",
  "Café’s",
]

data Layout { separator: SeparatorNumber, first_column: Choice, is_windows: Bool, is_padded: Bool }

// The first line has the headings.
fn Layout.write(self, lines: [List<Text>]) -> Text {
  separator = separators[@separator]
  written =
    lines.map(cells => @moved(cells).map(cell => @write_cell(cell, separator)).join(separator))

  written.join((if @is_windows { "\r\n" } else { "\n" }).repeat(if @is_padded { 2 } else { 1 }))
}

fn Layout.moved(self, cells: [Text]) -> List<Text> {
  List.filled_by(cells.size, at => copy cells[(at + @first_column) % cells.size])
}

fn Layout.write_cell(self, cell: Str, separator: Str) -> Text {
  if cell.contains(separator) or cell.has('"') or cell.has('\n') {
    return `"` + cell.replace(`"`, `""`) + `"`
  }

  if @is_padded { " {cell} " } else { cell }
}

fn developers_tx() -> Tx {
  saved_state.fake_tx("dev", Moment.epoch(), Role.developer.rank())
}

fn eight_hosts() -> State {
  var db = State {}
  for number in 0..8 { db.services.insert("s{number}", a_service("Host {number}")) }
  db
}

// Agrees to leave out any column, so that it's the other checks that are tried.
fn any_column(pasted: Str) -> Set<Column> { Set.of(sheet.read(pasted, []).filled_columns) }

// ## Either kind of sheet

// Under `headings`, a row such as "Quiz", "1", "Host 0" is a good one of either kind. `optional` is
// another heading that the import reads, and `least` is the least whole number that it takes.
table Kind | headings: List<Text>           | optional: Str | least: Int {
  services | ["Name", "Cost", "Needs"]      | "Purpose"     | 0
  pieces   | ["Title", "Hours", "Services"] | "YEAR"        | 1
}

// Imports a sheet into a copy of `listed`. Returns the ids of the services that each new row names.
fn Kind.add(self, listed: State, pasted: Str, left_out: Set<Column>) -> List<List<Text>> {
  var db = copy listed, tx = developers_tx()
  match self {
    :services => {
      _ = importing.add_services(edit db, edit tx, pasted, left_out: left_out)
      added = db.services.all().to_list().filter(((id, _)) => not listed.services.has(id))
      added.map(((_, it)) => it.details.needed_ids)
    }
    :pieces => {
      _ = importing.add_pieces(edit db, edit tx, pasted, left_out: left_out)
      db.pieces.all().values().map(it => it.details.service_ids)
    }
  }
}

fn Kind.refusal_of(self, pasted: Str, left_out: Set<Column>) -> Text? {
  _ = @add(eight_hosts(), pasted, left_out) catch e { return "{e}" }
  none
}

// ## Sheets that a spreadsheet would write

data DrawnService { name: Choice, monthly_cost: MonthlyCost, purpose: Choice? }
type DrawnServices = List<DrawnService> where 1 <= it.size <= 25

test "services are imported just as they were written" (drawn: DrawnServices, layout: Layout) {
  var lines: List<List<Text>> = [["Name", "COST", "purpose", "Owner"]]
  var expected = List<SavedService>()
  for number, one in drawn {
    name: Text = "{awkward_words[one.name]} {number}"
    purpose: Text = if one.purpose is some(at) { "{awkward_words[at]}\nand more" } else { "" }
    cents = one.monthly_cost.units
    lines.push([name, "${(cents / 100).with_commas()}.{(cents % 100).zero_pad(2)}", purpose, "Ann"])
    expected.push(SavedService {
      details: ServiceDetails { name, monthly_cost: one.monthly_cost, purpose },
    })
  }

  var db = State {}, tx = developers_tx()
  pasted = layout.write(lines)
  expect importing.add_services(edit db, edit tx, pasted, left_out: any_column(pasted))
    == drawn.size
  expect db.services.all().values() == expected
}

// Each row needs some of the others, or of the hosts, whose numbers start at 4.
type DrawnNeeds = List<Choice> where it.size <= 2

test "needs are imported just as they were written, unless a row that's named is in a loop" (
  drawn: [DrawnNeeds; 4],
  layout: Layout,
) {
  names: List<Text> = List.filled_by(8, at => if at < 4 { "Row {at}" } else { "Host {at}" })
  var lines: List<List<Text>> = [["Needs", "Name", "Cost"]]
  for at, needed in drawn {
    lines.push([needed.map(it => names[it].upper_ascii()).join("; "), names[at], "1"])
  }

  var reached = drawn.map(needed => Set.of(needed))
  for _ in 0..4 {
    for edit all in reached {
      for at in all.keys().filter(it => it < 4) {
        for next in drawn[at] { all.add(next) }
      }
    }
  }

  looped = [0, 1, 2, 3].filter(at => reached[at].any(it => it == at))
  var db = eight_hosts(), tx = developers_tx()
  _ = importing.add_services(edit db, edit tx, layout.write(lines)) catch e {
    expect looped.any(at => "{e}".contains(": Row {at} can't need"))
    return
  }

  expect looped.is_empty()
  for at, needed in drawn {
    (_, saved) = db.services.find(it => it.name, name_key(names[at])) else panic("it's missing")
    saved_names = saved.details.needed_ids
      .filter_map(id => db.services.get(id))
      .map(it => Text(it.details.name))
    expect Set.of(saved_names) == Set.of(needed.map(it => copy names[it]))
  }
}

data DrawnPiece {
  title: Choice,
  hours: FreezingHours,
  services: (Choice, Choice),
  has_link: Bool,
  year: Year?,
  monthly_views: Views?,
}

type DrawnPieces = List<DrawnPiece> where 1 <= it.size <= 25

test "pieces are imported just as they were written" (drawn: DrawnPieces, layout: Layout) {
  var lines: List<List<Text>> = [["Title", "Hours", "Services", "Link", "Year", "Views"]]
  var expected = List<SavedPiece>()
  for number, one in drawn {
    (first, second) = one.services
    details = PieceDetails {
      title: "{awkward_words[one.title]} {number}",
      hours: one.hours,
      service_ids: if first == second { ["s{first}"] } else { ["s{first}", "s{second}"] },
      link: if one.has_link { Link.of("https://example.com/{number}?at=1,2;3") } else { none },
      year: one.year,
      monthly_views: one.monthly_views,
    }

    lines.push([
      details.title,
      "{one.hours}",
      "Host {first}; HOST  {second}",
      details.link.map(it => Text(it)) else "",
      one.year.map(it => "{it}") else "",
      one.monthly_views.map(it => it.with_commas()) else "",
    ])
    expected.push(SavedPiece { details })
  }

  var db = eight_hosts(), tx = developers_tx()
  expect importing.add_pieces(edit db, edit tx, layout.write(lines)) == drawn.size
  expect db.pieces.all().values() == expected
}

type Figure = Int where 0 <= it < 1_200

test "if a good file of numbers is refused, it's told to paste the cells, and that works" (
  figure: Figure,
  beside: Figure,
  kind: Kind,
  is_all_quoted: Bool,
) {
  (name, number, names) = (kind.headings[0], kind.headings[1], kind.headings[2])
  lines: List<List<Text>> = [
    [name, names, number, "Seats"],
    ["Chat", "Host 0", "{kind.least + figure}", "{beside}"],
  ]
  quote = if is_all_quoted { `"` } else { "" }
  file = lines.map(cells => cells.map(cell => Text("{quote}{cell}{quote}")).join(",")).join("\n")
  last = Set.of([Column { number: 4, heading: "Seats" }])
  if kind.refusal_of(file, last) is some(message) {
    expect message.contains("straight from a spreadsheet")
    expect kind.refusal_of(lines.map(cells => cells.join("\t")).join("\n"), last) is none
  }
}

// Each of the two imports reads one of the last two, and not the other.
const spare_headings: List<Text> = ["", "", " ", "Notes", "Need", "Services 2", "Purpose", "YEAR"]

data SpareColumn { heading: Choice, fills_first_row: Bool, fills_second_row: Bool, is_agreed: Bool }

type SpareColumns = List<SpareColumn>
  where it.size <= 4 and Set.of(it.map(one => one.heading)).size == it.size

test "a sheet is imported only if each filled column is read or agreed to, and the rest are named" (
  spare: SpareColumns,
  kind: Kind,
  layout: Layout,
) {
  var lines: List<List<Text>> = [kind.headings, ["Quiz", "1", "Host 0"], ["Game", "2", "Host 1"]]
  width = 3 + spare.size
  var agreed = Set<Column>(), would_be_lost = List<Column>()
  for at, one in spare {
    heading = spare_headings[one.heading]
    lines[0].push(heading)
    lines[1].push(if one.fills_first_row { "2016" } else { "" })
    lines[2].push(if one.fills_second_row { "2017" } else { " " })
    number = (3 + at - layout.first_column).floor_mod(width) + 1
    column = Column { number, heading: heading.trim() }
    if one.is_agreed {
      agreed.add(column)
    } else if heading != kind.optional and (one.fills_first_row or one.fills_second_row) {
      would_be_lost.push(column)
    }
  }

  refusal = kind.refusal_of(layout.write(lines), agreed)
  expect (refusal is none) == would_be_lost.is_empty()
  if refusal is some(message) {
    labels = would_be_lost.sorted_by(it => it.number).map(it => it.label()).join(", ")
    expect message.contains("This would leave out {labels}. Nothing")
  }
}

type BlankRows = List<Choice> where it.size <= 4

test "blank rows above the headings change nothing but the rows' numbers" (
  blanks: BlankRows,
  word: Choice,
  layout: Layout,
) {
  between = separators[layout.separator]
  kinds: List<Text> = [
    "",
    " ",
    "\t",
    "\u{a0}",
    "\u{feff}",
    between,
    between.repeat(5),
    `""` + between + `""`,
  ]
  above = blanks.map(it => kinds[it] + if layout.is_windows { "\r\n" } else { "\n" }).join("")
  pasted = layout.write([
    ["Name", "Cost", ""],
    [awkward_words[word], "$1,200", "Ann"],
    ["Fonts", "40", ""],
  ])

  (plain, lowered) = (
    sheet.read(pasted, Listing.services.numbers),
    sheet.read(above + pasted, Listing.services.numbers),
  )
  expect lowered.rows.map(it => it.cells) == plain.rows.map(it => it.cells)
  expect lowered.filled_columns == plain.filled_columns
  expect lowered.rows[0].problem("").message
    .starts_with("Row {blanks.size + if layout.is_padded { 3 } else { 2 }}:")
}

type DrawnHosts = List<Choice> where 1 <= it.size <= 4

const tangled_names: List<Text> = ["A", "B", "C", "A; B", "B;C", "C ; A ; B", "A;", "A; Z"]

test "a row gets just the services that its writer meant, or is told to use the form" (
  meant: DrawnHosts,
  kind: Kind,
  is_spaced: Bool,
  layout: Layout,
) {
  var db = State {}
  for at, name in tangled_names { db.services.insert("s{at}", a_service(name)) }
  cell = meant.map(it => tangled_names[it].lower_ascii()).join(if is_spaced { "; " } else { ";" })
  pasted = layout.write([kind.headings, ["Map", "1", cell]])
  added = kind.add(db, pasted, Set()) catch e {
    // A and then B, or B and then C, reads just like one of the longer names.
    bare = cell.replace(" ", "")
    expect meant.any(it => it > 2) or bare.contains("a;b") or bare.contains("b;c")
    expect "{e}".contains("Use the form")
    return
  }

  expect added.map(ids => Set.of(ids)) == [Set.of(meant.map(it => Text("s{it}")))]
}

// ## Careless sheets
// These have no quotes around any cell, and a row leaves off its last cells if they're blank. Such
// a sheet may have to be refused, but it must never be read as something else.

fn Layout.write_carelessly(self, lines: [List<Text>]) -> Text {
  written = lines.map(cells => {
    var moved = @moved(cells)
    while moved.last() == "" { _ = moved.pop() }
    moved.join(separators[@separator])
  })

  written.join(if @is_windows { "\r\n" } else { "\n" })
}

const quoted_notes: List<Text> = [
  "",
  "Ask Ann",
  `"`,
  `"`,
  `"Open`,
  `12"`,
  `the "big" one`,
  `"Whole"`,
]

data QuotedPiece { opens: Bool, closes: Bool, hours: FreezingHours, service: Choice, note: Choice }
type QuotedPieces = List<QuotedPiece> where 1 <= it.size <= 5

test "whatever quotes a sheet has, each row is a piece or the import is refused" (
  drawn: QuotedPieces,
  layout: Layout,
) {
  var lines: List<List<Text>> = [["Title", "Hours", "Services", "Notes"]]
  for number, one in drawn {
    title: Text = "{if one.opens { `"` } else { "" }}P{number}{if one.closes { `"` } else { "" }}"
    lines.push([title, "{one.hours}", "Host {one.service}", quoted_notes[one.note]])
  }

  var db = eight_hosts(), tx = developers_tx()
  pasted = layout.write_carelessly(lines)
  _ = importing.add_pieces(edit db, edit tx, pasted, left_out: any_column(pasted)) catch _ {
    return
  }

  expect db.pieces.all().values().map(it => (it.details.hours, it.details.service_ids.join(" ")))
    == drawn.map(it => (it.hours, Text("s{it.service}")))
}

test "however a row's services or needs are separated, it gets them all or the import is refused" (
  hosts: DrawnHosts,
  between: Choice,
  spare_columns: Choice,
  layout: Layout,
) {
  names = hosts.map(it => Text("Host {it}"))
  row: List<Text> = [
    "Quiz",
    "1",
    names.join([";", "; ", ",", ", ", "\t", "\t\t", " and ", " "][between]),
  ]
  for kind in Kind.all {
    for second in ["", kind.optional] {
      spare = List.filled_by(spare_columns, at => Text(if at == 1 { second } else { "Other {at}" }))
      pasted = layout.write_carelessly([kind.headings + spare, row + spare.map(_ => Text(""))])
      added = kind.add(eight_hosts(), pasted, any_column(pasted)) catch _ { continue }
      expect added.size == 1 and hosts.all(it => added[0].has("s{it}"))
    }
  }
}

test "however a cost's thousands are set off, it's imported as that amount or refused" (
  cost: MonthlyCost,
  has_sign: Bool,
  spare_columns: Choice,
  layout: Layout,
) {
  (dollars, cents) = (cost.units / 100, cost.units % 100)
  sign = if has_sign { "$" } else { "" }
  for (thousands, point) in [(",", "."), (".", ","), (" ", ","), ("'", ".")] {
    typed: Text = "{sign}{dollars.with_commas().replace(",", thousands)}"
    expect_cost_or_refusal(typed, Usd.units(dollars * 100), spare_columns, layout)

    // Between commas, 9,50 is two good cells, and nothing shows that it was meant as one.
    if point == "," and separators[layout.separator] == "," { continue }
    expect_cost_or_refusal("{typed}{point}{cents.zero_pad(2)}", cost, spare_columns, layout)
  }
}

fn expect_cost_or_refusal(typed: Str, cost: Usd, spare_columns: Int, layout: Layout) {
  var headings: List<Text> = ["Name", "Cost"], row: List<Text> = ["Maps", typed]
  for at in 0..spare_columns {
    headings.push(if at == 1 { "Purpose" } else { "Other {at}" })
    row.push("")
  }

  var db = State {}, tx = developers_tx()
  pasted = layout.write_carelessly([headings, row])
  _ = importing.add_services(edit db, edit tx, pasted, left_out: any_column(pasted)) catch _ {
    return
  }

  saved = db.services.all().values()
  expect saved.size == 1 and saved[0].details.monthly_cost == cost
}
