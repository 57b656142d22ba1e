// Two lists whose sections differ enormously in size.
import indexrail { Extent, Section }

const month_names = [
  "Jan", "Feb", "Mar", "Apr", "May", "Jun", "Jul", "Aug", "Sep", "Oct", "Nov", "Dec",
]

const contacts_by_letter: [Size; 26] = [
  61, 48, 75, 40, 22, 19, 31, 44, 6, 83, 39, 310, 120, 25, 9, 37, 1, 52, 140, 33, 2, 11, 260, 0, 14,
  95,
]

pub fn contacts(label_size: Extent) -> List<Section> {
  List.filled_by(26, at => Section("{Char('A' + u8(at))}", label_size, contacts_by_letter[at]))
}

// A few old scans, a wedding, and a month of time-lapse frames.
const photos_by_month: List<(Text, [Size; 12])> = [
  ("1998", [0, 0, 0, 0, 0, 0, 3, 0, 0, 0, 0, 0]),
  ("2023", [210, 180, 340, 420, 600, 9000, 1500, 700, 380, 260, 190, 820]),
  ("2024", [300, 240, 310, 520, 480, 650, 900, 1100, 400, 350, 280, 700]),
  ("2025", [150, 200, 260, 380, 410, 560, 720, 60_000, 450, 300, 220, 640]),
  ("2026", [2800, 310, 290, 4400, 500, 620, 810, 950, 430, 3900, 240, 760]),
]

pub fn photos(year_size: Extent, month_size: Extent) -> List<Section> {
  photos_by_month.map(((year, counts)) => {
    months = List.filled_by(12, at => Section(month_names[at], month_size, counts[at]))
    Section.group(year, year_size, months)
  })
}
