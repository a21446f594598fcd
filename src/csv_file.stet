// Cuts a CSV file into its headings and lines, and refuses one in which a row could be lost. What
// the cells mean is left to input.
import csv
import unicode

// The message begins with the line, if the mistake is on one.
pub data Mistake { message: Text }

// The headings are trimmed and in lower case, and in the file's order. Several may be blank.
pub type Headings = Frozen<List<Text>>

pub data File { headings: Headings, lines: List<Line> }

// One row below the header, with a trimmed cell for each heading.
pub data Line { number: Int, headings: Headings, cells: List<Text> }
  where cells.size == headings.size

pub fn Line.cell(self, column: Str) -> Str { @cells[@position(column)] }

pub fn Line.position(self, column: Str) -> Int {
  @headings.find(column) else panic("read was told of every column that's used")
}

pub fn Line.mistake(self, message: Str) -> Mistake { mistake_on(@number, message) }

fn mistake_on(number: Int, message: Str) -> Mistake {
  Mistake { message: "line {number}: {message}" }
}

// The file has to have these columns, in any order, and may have others. If it has a rule of its
// own on headings, `objection` returns what's wrong with one, in words that can follow the heading.
pub fn read(text: Str, columns: [Text], objection: pure fn(Text) -> Text? = no_objection) -> File {
  // No row is taken for more headings, if one of its cells stands there as a date or a number.
  claim if succeeds {
    every heading in result.headings { not is_figure(heading.bytes) and objection(heading) is none }
  }

  plain = with_line_feeds(text)
  var reader = csv.reader(plain, ',')
  _ = next_row(edit reader)
  headings = Frozen.of(read_header(reader.row, reader.line, columns, objection))

  // The reader stops at a row's first extra cell, so that's reported before any later mistake.
  reader.max_cells = headings.size
  var lines = List<Line>()
  while next_row(edit reader) {
    if reader.row.size != headings.size { fail invalid_csv(reader.line, :wrong_cell_count) }
    refuse_hidden_row(reader.row, reader.line, columns)

    // A spreadsheet saves an empty row as a line of commas.
    if reader.row.all(cell => cell.is_blank()) { continue }
    cells = reader.row.map(cell => Text(unicode.trim(cell)))
    lines.push(Line { number: reader.line, headings, cells })
  }

  File { headings, lines }
}

pub fn no_objection(_heading: Text) -> Text? { none }

fn next_row(edit reader: csv.Reader) -> Bool {
  reader.next() catch e {
    fail invalid_csv(e.line, if e.kind is :too_many_cells { :wrong_cell_count } else { e.kind })
  }
}

fn invalid_csv(number: Int, kind: csv.ErrorKind) -> Mistake {
  mistake_on(number, "{kind.message()}")
}

// Returns the headings. All of a header's rules are here, in the order that they're reported.
fn read_header(
  cells: [Text],
  number: Int,
  columns: [Text],
  objection: pure fn(Text) -> Text?,
) -> List<Text> {
  claim if succeeds {
    every heading in result { not is_figure(heading.bytes) and objection(heading) is none }
  }

  headings = cells.map(cell => unicode.trim(cell).lower_ascii())

  // A joined row comes first, since it may also repeat a heading or spoil a column's name.
  if headings.find_where(heading => may_be_date_or_number(heading)) is some(at) {
    reason = "looks like a date or a number, so a row may be joined to the header"
    fail wrong_heading(number, cells[at], reason)
  }

  for at, heading in headings {
    if objection(heading) is some(reason) { fail wrong_heading(number, cells[at], reason) }
  }

  // An exact repeat is reported before a hidden row, and one in another case or spacing after it.
  refuse_repeat(cells, number)
  refuse_hidden_row(cells, number, columns)
  refuse_repeat(headings, number)
  if columns.first_where(column => not headings.has(column)) is some(absent) {
    fail Mistake { message: "the header has no column named {absent}" }
  }

  headings
}

// Quotes the heading in the case that it was typed in.
fn wrong_heading(number: Int, cell: Str, reason: Str) -> Mistake {
  mistake_on(number, "the heading \"{unicode.trim(cell)}\" {reason}")
}

const digits = ascii_set("0123456789")
const figure_chars = ascii_set("0123456789.-")

// A row that's appended to a header with no line break becomes more headings.
fn may_be_date_or_number(heading: [u8]) -> Bool {
  claim result == is_figure(heading)

  heading.skip(0, digits) > 0 and heading.skip(0, figure_chars) == heading.size
}

// The rule on a joined row, as README.md gives it under "Slips that are refused".
spec fn is_figure(heading: [u8]) -> Bool {
  heading.size > 0
    and heading[0].is_digit()
    and every byte in heading { byte.is_digit() or byte == '.' or byte == '-' }
}

fn refuse_repeat(names: [Text], number: Int) {
  var seen = Set<Text>()
  for name in names {
    if not name.is_empty() and not seen.add(name) { fail invalid_csv(number, :duplicate_column) }
  }
}

// Two stray quotes, such as ditto marks, make one cell of the lines between them. A spreadsheet may
// wrap a cell too, so that's refused only if the cells hold enough commas for a row of `columns`.
fn refuse_hidden_row(cells: [Text], number: Int, columns: [Text]) {
  commas = cells.sum(cell => cell.count(","))
  if cells.any(cell => cell.contains("\n")) and commas >= columns.size - 1 {
    fail mistake_on(number, "a quote (\") runs past the end of the line, and may hide a row")
  }
}

// Inside quotes, a lone carriage return ends a line as a line feed does. Outside them, it's left
// for the CSV reader to refuse.
fn with_line_feeds(text: Str) -> Text {
  var parts = List<Text>()
  for at, part in text.split('"').list() {
    // In valid CSV, each quote opens a cell, closes it, or is half of a doubled quote with nothing
    // between its halves. So whatever follows an odd number of quotes is inside a cell. The reader
    // refuses any other quote, and never gets to the parts after it.
    is_quoted = at % 2 == 1
    parts.push(
      if is_quoted {
        part.split_text("\r\n").map(piece => piece.replace("\r", "\n")).join("\r\n")
      } else {
        part
      }
    )
  }

  parts.join("\"")
}
