// Reads and checks the manager's files.
import csv
import json { Json }
import ./bands { Band, Bands, Grams }
import ./crop { Crop, Kilograms, Kind, SampledFruit }
import ./line { Bin, Line, Packer, Rate, Table }
import ./mistake { File, Mistake, Place }
import ./orders { Order, Trays }

data LineFile {
  belt_rate: Rate,
  grades: List<Text>,
  sizes: List<Band>,
  tables: List<Table>,
  bins: List<Bin>,
}

LineFile is Json

pub fn read_line(line_json: Str, packers_csv: Str) -> Line {
  place = Place { file: :line }
  given = json.decode_strict<LineFile>(line_json) catch e { fail place.mistake("{e}") }
  if given.bins.is_empty() {
    fail place.mistake("there's no bin for the fruit that isn't packed")
  }

  size_names = given.sizes.map(band => band.name)
  check_names(place, "size", size_names)
  check_names(place, "grade", given.grades)
  check_names(
    place,
    "outlet",
    given.tables.map(table => table.name) + given.bins.map(bin => bin.name),
  )
  for table in given.tables {
    for size in table.sizes else [] { check_known(place, "size", size, size_names) }
    for grade in table.grades else [] { check_known(place, "grade", grade, given.grades) }
  }

  bands = Bands(given.sizes) catch e {
    fail place.mistake(match e {
      :none_from_zero => "one size has to start from 0 grams, so that every fruit has a size"
      :same_start(a, b) => "sizes \"{a}\" and \"{b}\" start from the same weight"
    })
  }

  packers = read_packers(packers_csv)

  // A name that's listed twice has been refused by now, so it can't break Line's rules.
  prove given.tables.all_distinct(table => table.name)
  prove packers.all_distinct(packer => packer.name)

  Line {
    belt_rate: given.belt_rate,
    bands,
    grades: given.grades,
    tables: given.tables,
    bins: given.bins,
    packers,
  }
}

fn read_packers(text: Str) -> List<Packer> {
  claim if succeeds { result.all_distinct(packer => packer.name) }

  var packers = List<Packer>(), names = Set<Text>()
  for (place, packer) in rows<Packer>(:packers, text) {
    invariant every listed in packers { names.has(listed.name) }

    add_name(place, "packer", packer.name, edit names)
    packers.push(packer)
  }

  packers
}

data OrderRow { order: Text, size: Text, grade: Text, trays: Trays }

OrderRow is csv.Csv

// An order for several kinds has a row for each.
pub fn read_orders(line: Line, orders_csv: Str) -> List<Order> {
  // An order's trays hold what the line says for its size.
  claim if succeeds {
    every order in result {
      any band in line.bands.list {
        band.name == order.kind.size and band.per_tray == order.per_tray
      }
    }
  }

  var orders = List<Order>(), seen = Set<(Text, Kind)>()
  for (place, row) in rows<OrderRow>(:orders, orders_csv) {
    check_named(place, "order", row.order)
    check_known(place, "grade", row.grade, line.grades)
    band = line.bands.list.first_where(known => known.name == row.size)
      else fail unknown(place, "size", row.size)
    per_tray = band.per_tray
      else fail place.mistake("size \"{row.size}\" isn't packed, since it has no per_tray")

    kind = Kind { size: row.size, grade: row.grade }
    if seen.has((row.order, kind)) {
      fail place.mistake("order \"{row.order}\" already has a row for this size and grade")
    }

    seen.add((row.order, kind))
    orders.push(Order { name: row.order, kind, per_tray, trays: row.trays })
  }

  orders
}

data CropRow { grower: Text, kilograms: Kilograms }
data SampleRow { grower: Text, grams: Grams, grade: Text }

CropRow is csv.Csv
SampleRow is csv.Csv

// A grower has a row for each load, and each uses the whole of that grower's sample.
pub fn read_crops(line: Line, crops_csv: Str, samples_csv: Str) -> List<Crop> {
  crop_rows = rows<CropRow>(:crops, crops_csv)
  var growers = Set<Text>()
  for (place, row) in crop_rows {
    check_named(place, "grower", row.grower)
    growers.add(row.grower)
  }

  samples = read_samples(line, growers, samples_csv)
  var crops = List<Crop>()
  for (place, row) in crop_rows {
    sample = samples.get(row.grower) else panic("each grower has a list, even if it's empty")
    crop = Crop.estimate(row.grower, row.kilograms, line.bands, sample) catch e {
      fail place.mistake(match e {
        :no_sample => "samples.csv has no fruit from \"{row.grower}\""
        :lighter_than_one_fruit => "the crop weighs less than one of its fruit"
      })
    }

    crops.push(crop)
  }

  crops
}

fn read_samples(line: Line, growers: Set<Text>, text: Str) -> Map<Text, List<SampledFruit>> {
  var samples = Map<Text, List<SampledFruit>>()
  for grower in growers { samples[grower] = [] }

  for (place, row) in rows<SampleRow>(:samples, text) {
    check_known(place, "grade", row.grade, line.grades)
    if row.grams == 0 { fail place.mistake("grams must be more than 0") }
    edit sample = samples.get(row.grower)
      else fail place.mistake("crops.csv has no grower called \"{row.grower}\"")
    sample.push(SampledFruit { grams: row.grams, grade: row.grade })
  }

  samples
}

// Columns are found by their headings, in any order or case, and other columns are ignored.
fn rows<T: csv.Csv + Owned>(file: File, text: Str) -> List<(Place, T)> {
  trimmed = with_cells_trimmed(file, text)
  var records = List<(Place, T)>()
  {
    var reader = csv.named_reader(trimmed, ',')
    reader.rename_columns(name => name.trim().lower_ascii())
    for column in csv.column_names<T>() {
      if not reader.names.has(column) {
        fail Place { file }.mistake("there's no \"{column}\" column")
      }
    }

    while reader.next() {
      // A spreadsheet saves an empty row as a line of commas.
      if reader.row.all(cell => cell.is_blank()) { continue }
      record = reader.decode<T>()
      records.push((Place { file, line_number: reader.line }, record))
    }
  } catch e {
    fail match e {
      csv.ParseError(bad) => Place { file, line_number: bad.line }.mistake("{bad.kind.message()}")
      csv.RecordError(bad) =>
        Place { file, line_number: bad.line }.mistake("{bad.column} {bad.message}")
      Mistake(mistake) => mistake
    }
  }

  records
}

// The library's own trimming leaves non-breaking spaces, which pasted text often has. Every row
// stays on its line, so that messages can name it.
fn with_cells_trimmed(file: File, text: Str) -> Text {
  var trimmed = ""
  for at, line in text.lines() {
    cells = cells_on(Place { file, line_number: at + 1 }, line)
    csv.add_exact_row(edit trimmed, cells.map(cell => trim_spaces(cell)), ',')
  }

  trimmed
}

const spaces = ascii_set(" \t")
const non_breaking_space = "\u{a0}"

fn trim_spaces(cell: Str) -> Text {
  var rest = cell
  loop {
    inner = rest.trim_chars(spaces).trim_prefix(non_breaking_space).trim_suffix(non_breaking_space)
    if inner.size == rest.size { return rest }
    rest = inner
  }
}

// Each line has to be a whole row. CSV lets a quoted cell run on, but then a stray quote, such as a
// ditto mark, would take in the rows below it.
fn cells_on(place: Place, line: Str) -> List<Text> {
  spans_lines = `a cell can't span lines, so a " has to be closed on the same line`
  var reader = csv.reader_with_blank_lines(line, ',')
  _ = reader.next() catch e {
    fail place.mistake(if e.kind == :unclosed_quote { spans_lines } else { "{e.kind.message()}" })
  }

  if line.has('\r') { fail place.mistake(spans_lines) }
  reader.row
}

fn check_names(place: Place, noun: Str, names: [Text]) {
  claim if succeeds { names.all_distinct(name => name) }

  var seen = Set<Text>()
  for name in names { add_name(place, noun, name, edit seen) }
}

fn add_name(place: Place, noun: Str, name: Str, edit seen: Set<Text>) {
  check_named(place, noun, name)
  if seen.has(name) { fail place.mistake("{noun} \"{name}\" is listed twice") }
  seen.add(name)
}

fn check_named(place: Place, noun: Str, name: Str) {
  if name.is_blank() { fail place.mistake("every {noun} needs a name") }
}

fn check_known(place: Place, noun: Str, name: Str, known: [Text]) {
  if not known.has(name) { fail unknown(place, noun, name) }
}

fn unknown(place: Place, noun: Str, name: Str) -> Mistake {
  place.mistake("the line has no {noun} called \"{name}\"")
}
