// Draws the sample lists' rails side by side, at several lengths and blends. The unit here is a row
// of the terminal.
import indexrail { Extent, Percent, Section, Style, lay_out }
import ./samples

const row_count = 36

const lengths_and_blends = [(row_count, 0), (row_count, 50), (row_count, 100), (19, 50), (9, 50)]

fn draw_column(sections: [Section], length: Extent, proportional_percent: Percent) -> List<Text> {
  var rows: List<Text> = List.filled_by(row_count, row => if row < length { "│" } else { "" })
  if lay_out(sections, length, Style { proportional_percent, dot_size: 1, gap: 0 }) is some(rail) {
    for mark in rail.marks {
      rows[mark.start] = match mark.kind {
        :label(name) => name
        :dot => "•"
      }
    }
  }

  heading: List<Text> = ["{proportional_percent}%", ""]
  heading + rows
}

fn main() {
  var columns = List<List<Text>>()
  for sections in [samples.contacts(1), samples.photos(1, 1)] {
    for (length, blend) in lengths_and_blends { columns.push(draw_column(sections, length, blend)) }
  }

  for row in 0..columns[0].size {
    Console.print(columns.map(column => column[row].pad_end(8)).join("").trim_end())
  }
}
