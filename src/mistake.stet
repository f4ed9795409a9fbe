// What's wrong in one of the manager's files, and where.

pub table File | file_name: Str {
  line         | "line.json"
  packers      | "packers.csv"
  orders       | "orders.csv"
  crops        | "crops.csv"
  samples      | "samples.csv"
}

pub data Place { file: File, line_number: Int? = none }

pub data Mistake { place: Place, problem: Text }

pub fn Place.mistake(self, problem: Str) -> Mistake { Mistake { place: self, problem } }

pub fn Mistake.message(self) -> Text {
  position = if @place.line_number is some(number) { ", line {number}" } else { "" }
  "{@place.file.file_name}{position}: {@problem}"
}
