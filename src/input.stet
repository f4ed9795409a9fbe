// Reads and checks the manager's files.
import json { Json }
import ./bands { Band, Bands, Grams }
import ./crop { Crop, Kilograms, Kind, SampledFruit }
import ./line { Bin, Line, Packer, Rate, Table }
import ./mistake { Mistake, Place }
import ./orders { Order, Trays }
import ./sheet

data LineFile {
  belt_rate: Rate,
  grades: List<Text>,
  sizes: List<Band>,
  tables: List<Table>,
  bins: List<Bin>,
}

LineFile is Json

pub fn read_line(line_json: Str, packers_csv: Str) -> Line {
  place = Place { file: :line }
  given = json.decode_strict<LineFile>(line_json) catch e { fail place.mistake("{e}") }
  if given.bins.is_empty() {
    fail place.mistake("there's no bin for the fruit that isn't packed")
  }

  size_names = given.sizes.map(band => band.name)
  check_names(place, "size", size_names)
  check_names(place, "grade", given.grades)
  check_names(
    place,
    "outlet",
    given.tables.map(table => table.name) + given.bins.map(bin => bin.name),
  )
  for table in given.tables {
    for size in table.sizes else [] { check_known(place, "size", size, size_names) }
    for grade in table.grades else [] { check_known(place, "grade", grade, given.grades) }
  }

  bands = Bands(given.sizes) catch e {
    fail place.mistake(match e {
      :none_from_zero => "one size has to start from 0 grams, so that every fruit has a size"
      :same_start(a, b) => "sizes \"{a}\" and \"{b}\" start from the same weight"
    })
  }

  packers = read_packers(packers_csv)

  // A name that's listed twice has been refused by now, so it can't break Line's rules.
  prove given.tables.all_distinct(table => table.name)
  prove packers.all_distinct(packer => packer.name)

  Line {
    belt_rate: given.belt_rate,
    bands,
    grades: given.grades,
    tables: given.tables,
    bins: given.bins,
    packers,
  }
}

fn read_packers(text: Str) -> List<Packer> {
  claim if succeeds { result.all_distinct(packer => packer.name) }

  rows = sheet.read(:packers, text, ["packer", "rate"], row => {
    Packer { name: row.text("packer"), rate: row.number<Rate>("rate") }
  })

  var packers = List<Packer>(), names = Set<Text>()
  for (place, packer) in rows {
    invariant every listed in packers { names.has(listed.name) }

    add_name(place, "packer", packer.name, edit names)
    packers.push(packer)
  }

  packers
}

data OrderRow { order: Text, size: Text, grade: Text, trays: Trays }

// An order for several kinds has a row for each.
pub fn read_orders(line: Line, orders_csv: Str) -> List<Order> {
  // An order's trays hold what the line says for its size.
  claim if succeeds {
    every order in result {
      any band in line.bands.list {
        band.name == order.kind.size and band.per_tray == order.per_tray
      }
    }
  }

  rows = sheet.read(:orders, orders_csv, ["order", "size", "grade", "trays"], row => OrderRow {
    order: row.text("order"),
    size: row.text("size"),
    grade: row.text("grade"),
    trays: row.number<Trays>("trays"),
  })

  var orders = List<Order>(), seen = Set<(Text, Kind)>()
  for (place, row) in rows {
    check_named(place, "order", row.order)
    check_known(place, "grade", row.grade, line.grades)
    band = line.bands.list.first_where(known => known.name == row.size)
      else fail unknown(place, "size", row.size)
    per_tray = band.per_tray
      else fail place.mistake("size \"{row.size}\" isn't packed, since it has no per_tray")

    kind = Kind { size: row.size, grade: row.grade }
    if seen.has((row.order, kind)) {
      fail place.mistake("order \"{row.order}\" already has a row for this size and grade")
    }

    seen.add((row.order, kind))
    orders.push(Order { name: row.order, kind, per_tray, trays: row.trays })
  }

  orders
}

data CropRow { grower: Text, kilograms: Kilograms }
data SampleRow { grower: Text, grams: Grams, grade: Text }

// A grower has a row for each load, and each uses the whole of that grower's sample.
pub fn read_crops(line: Line, crops_csv: Str, samples_csv: Str) -> List<Crop> {
  crop_rows = sheet.read(:crops, crops_csv, ["grower", "kilograms"], row => {
    CropRow { grower: row.text("grower"), kilograms: row.number<Kilograms>("kilograms") }
  })

  var growers = Set<Text>()
  for (place, row) in crop_rows {
    check_named(place, "grower", row.grower)
    growers.add(row.grower)
  }

  samples = read_samples(line, growers, samples_csv)
  var crops = List<Crop>()
  for (place, row) in crop_rows {
    sample = samples.get(row.grower) else panic("each grower has a list, even if it's empty")
    crop = Crop.estimate(row.grower, row.kilograms, line.bands, sample) catch e {
      fail place.mistake(match e {
        :no_sample => "samples.csv has no fruit from \"{row.grower}\""
        :lighter_than_one_fruit => "the crop weighs less than one of its fruit"
      })
    }

    crops.push(crop)
  }

  crops
}

fn read_samples(line: Line, growers: Set<Text>, text: Str) -> Map<Text, List<SampledFruit>> {
  rows = sheet.read(:samples, text, ["grower", "grams", "grade"], row => SampleRow {
    grower: row.text("grower"),
    grams: row.number<Grams>("grams"),
    grade: row.text("grade"),
  })

  var samples = Map<Text, List<SampledFruit>>()
  for grower in growers { samples[grower] = [] }

  for (place, row) in rows {
    check_known(place, "grade", row.grade, line.grades)
    if row.grams == 0 { fail place.mistake("grams must be more than 0") }
    edit sample = samples.get(row.grower)
      else fail place.mistake("crops.csv has no grower called \"{row.grower}\"")
    sample.push(SampledFruit { grams: row.grams, grade: row.grade })
  }

  samples
}

fn check_names(place: Place, noun: Str, names: [Text]) {
  claim if succeeds { names.all_distinct(name => name) }

  var seen = Set<Text>()
  for name in names { add_name(place, noun, name, edit seen) }
}

fn add_name(place: Place, noun: Str, name: Str, edit seen: Set<Text>) {
  check_named(place, noun, name)
  if seen.has(name) { fail place.mistake("{noun} \"{name}\" is listed twice") }
  seen.add(name)
}

fn check_named(place: Place, noun: Str, name: Str) {
  if name.is_blank() { fail place.mistake("every {noun} needs a name") }
}

fn check_known(place: Place, noun: Str, name: Str, known: [Text]) {
  if not known.has(name) { fail unknown(place, noun, name) }
}

fn unknown(place: Place, noun: Str, name: Str) -> Mistake {
  place.mistake("the line has no {noun} called \"{name}\"")
}
