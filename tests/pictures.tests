// Writes out a rail's marks, for a test to compare.
import indexrail { Rail }

pub fn picture(rail: Rail) -> Text {
  rail.marks
    .map(mark => match mark.kind {
      :label(name) => "{name}@{mark.start}"
      :dot => "•@{mark.start}"
    })
    .join(" ")
}
