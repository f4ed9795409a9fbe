// Reads a CSV file as a spreadsheet saves it, or as someone types or pastes it.
import csv
import ./mistake { File, Mistake, Place }

// Returns a record for each row below the headings. The `columns` may be in any order or case, and
// other columns are ignored.
pub fn read<T: Owned>(
  file: File,
  text: Str,
  columns: [Str],
  to_record: fn(Row) -> T fails Mistake,
) -> List<(Place, T)> {
  var headings = List<Text>(), records = List<(Place, T)>()
  each_row(file, text, (place, cells) => {
    if headings.is_empty() {
      headings = read_headings(place, cells)
      check_columns(file, headings, columns)
    } else if cells.size != headings.size {
      fail place.mistake("a row has a different number of cells than the header")
    } else if not is_empty_row(cells) {
      records.push((place, to_record(Row { place, headings, cells })))
    }
  }) catch mistake {
    // A mistake in quoting is reported first, even if it's further down.
    each_row(file, text, (_, _) => {})
    fail mistake
  }

  check_columns(file, headings, columns)  // An empty file has no headings at all.
  records
}

pub type Row { place: Place, headings: [Text], cells: [Text] }

pub fn Row.text(self, column: Str) -> Str {
  at = @headings.find(column) else panic("the column is one of those that were asked for")
  trim_spaces(@cells[at])
}

pub fn Row.number<T: csv.Csv + Plain>(self, column: Str) -> T {
  number_in<T>(@text(column)) catch e { fail @place.mistake("{column} {e.message}") }
}

// The csv library knows how spreadsheets spell numbers, such as that 1.000 may mean a thousand, and
// it words what's wrong from T's range. It only decodes rows, so it's given the cell as a row.
fn number_in<T: csv.Csv + Plain>(cell: Str) -> T {
  needs_quotes = cell.is_empty() or cell.has(',') or cell.has('"')
  if needs_quotes {
    decode_one<T>(`"` + cell.replace(`"`, `""`) + `"`)
  } else {
    decode_one<T>(cell)
  }
}

data OneCell<T> { value: T }

OneCell<T: csv.Csv> is csv.Csv

fn decode_one<T: csv.Csv + Plain>(row_text: Str) -> T {
  var reader = csv.reader_with_blank_lines(row_text, ',')
  _ = reader.next() catch _ {
    panic("a cell that's quoted where it needs to be is a valid row")
  }

  reader.decode<OneCell<T>>().value
}

const spans_lines = `a cell can't span lines, so a " has to be closed on the same line`

// Each line of the file has to be a whole row. CSV lets a quoted cell run on, but then a stray
// quote, such as a ditto mark, would take in the rows below it.
fn each_row(file: File, text: Str, visit: fn(Place, [Text]) fails Mistake) {
  for at, row_text in text.lines() {
    if row_text.is_empty() { continue }

    place = Place { file, line_number: at + 1 }
    var reader = csv.reader_with_blank_lines(row_text, ',')
    _ = reader.next() catch e {
      fail place.mistake(if e.kind == :unclosed_quote { spans_lines } else { "{e.kind.message()}" })
    }

    if row_text.has('\r') { fail place.mistake(spans_lines) }
    visit(place, reader.row)
  }
}

const spaces = ascii_set(" \t")
const non_breaking_space = "\u{a0}"

// The library's own trimming leaves non-breaking spaces, which pasted text often has.
fn trim_spaces(cell: Str) -> Str {
  var rest = cell
  loop {
    inner = rest.trim_chars(spaces).trim_prefix(non_breaking_space).trim_suffix(non_breaking_space)
    if inner.size == rest.size { return rest }
    rest = inner
  }
}

// A spreadsheet saves an empty row as just its commas.
fn is_empty_row(cells: [Text]) -> Bool { cells.all(cell => trim_spaces(cell).is_blank()) }

fn read_headings(place: Place, cells: [Text]) -> List<Text> {
  as_written: List<Text> = cells.map(cell => trim_spaces(cell))
  headings = as_written.map(heading => heading.trim().lower_ascii())
  if has_repeat(as_written) or has_repeat(headings) {
    fail place.mistake("two columns have the same name")
  }

  headings
}

// Any number of columns may have no heading.
fn has_repeat(headings: [Text]) -> Bool {
  named = headings.filter(heading => not heading.is_empty())
  Set.of(named).size < named.size
}

fn check_columns(file: File, headings: [Text], columns: [Str]) {
  for column in columns {
    if not headings.has(column) {
      fail Place { file }.mistake("there's no \"{column}\" column")
    }
  }
}
