// A table of text that's built a column at a time, so that a column's heading, alignment and cells
// are given together, or left out together.
import unicode { Align }

// The first row has the headings.
pub type Grid { rows: List<List<Text>>, alignments: List<Align> = [] }

pub fn Grid.new(row_count: Size) -> Grid { Grid { rows: List.filled(row_count + 1, List<Text>()) } }

pub fn Grid.add(edit self, heading: Str, alignment: Align, take cells: List<Text>) {
  require cells.size == @rows.size - 1

  @alignments.push(alignment)
  @rows[0].push(heading)
  for at, cell in take cells { @rows[at + 1].push(cell) }
}

pub fn Grid.add_counts(edit self, heading: Str, counts: [Int]) {
  @add(heading, :right, counts.map(count => count.with_commas()))
}

pub fn Grid.text(self) -> Text { unicode.format_table(@rows, @alignments) }
