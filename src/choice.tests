// Labels take 10 pixels and dots take 4. A section that gets a label is shown by its letter.
fn chosen(weights: [Int], room: Length, rank: Rank) -> Text {
  candidates = weights.map(weight => Candidate { label_room: 10, weight })
  var picture = ""
  for index, is_labeled in choose_labels(candidates, room, 4, rank) {
    picture.push(if is_labeled { 'A' + u8(index) } else { '.' })
  }

  picture
}

test "equal sections are thinned out evenly, keeping both ends" {
  weights = List.filled(9, 1)
  expect chosen(weights, 90, :major) == "ABCDEFGHI"
  expect chosen(weights, 66, :major) == "A.C.E.G.I"
  expect chosen(weights, 38, :major) == "A...E...I"
  expect chosen(weights, 24, :major) == "A.......I"
  expect chosen(weights, 14, :major) == "A........"
  expect chosen(weights, 13, :major) == "........."
}

test "a large section is preferred to a central one" {
  expect chosen([1, 1, 50, 1, 1, 1, 1, 1, 1], 38, :major) == "A.C.....I"
}

test "small sections squeeze a large one only if they're major" {
  expect chosen([1, 1, 500, 1, 1], 100, :major) == "ABCDE"
  expect chosen([1, 1, 500, 1, 1], 100, :minor) == "..C.."
  expect chosen([1, 1, 5, 1, 1], 100, :minor) == "ABCDE"
}

test "a run's share pays for all the minor labels in it, and not for each one afresh" {
  // The small sections' share is 16 pixels, which is enough for one label and a dot.
  expect chosen([105] + List.filled(20, 1), 100, :minor) == "AB..................."
}

test "a small minor section isn't labeled with the share of a large one that doesn't fit" {
  expect chosen([1, 500, 1], 17, :minor) == "..."
  expect chosen([1, 500, 1], 18, :minor) == ".B."
}

test "a label that's longer than the rail doesn't hide the others" {
  candidates = [900, 10, 10].map(label_room => Candidate { label_room, weight: 1 })
  expect choose_labels(candidates, 100, 4, each(Rank.all)) == [false, true, true]
}

test "room that a label frees by replacing a larger dot is used" {
  candidates = [1, 1, 1, 1, 1, 1, 6].map(label_room => Candidate { label_room, weight: 1 })
  expect choose_labels(candidates, 8, 2, :major) == [true, true, true, true, true, true, false]
}

type Small = Int where 1 <= it <= 20

fn room_needed(candidates: [Candidate], is_labeled: [Bool], dot_room: Int) -> Int {
  var total = 0
  for index, candidate in candidates {
    if is_labeled[index] {
      total += candidate.label_room
    } else if index == 0 or is_labeled[index - 1] {
      total += dot_room
    }
  }

  total
}

test "the chosen labels fit, with their dots" (
  shapes: List<(Small, u16)>,
  room: u8,
  dot_room: Small,
  rank: Rank,
) {
  candidates =
    shapes.map(((label_room, weight)) => Candidate { label_room, weight: i128(weight) + 1 })
  is_labeled = choose_labels(candidates, room, dot_room, rank)
  if is_labeled.has(true) { expect room_needed(candidates, is_labeled, dot_room) <= room }
}

test "no major label is left out that would still fit" (
  shapes: List<(Small, u16)>,
  room: u8,
  dot_room: Small,
) {
  candidates =
    shapes.map(((label_room, weight)) => Candidate { label_room, weight: i128(weight) + 1 })
  is_labeled = choose_labels(candidates, room, dot_room, :major)
  for omitted in 0..candidates.size {
    if is_labeled[omitted] { continue }
    one_more = List.filled_by(candidates.size, index => is_labeled[index] or index == omitted)
    expect room_needed(candidates, one_more, dot_room) > room
  }
}

test "small minor sections stay within their share, or one dot, beside a dominant one" (
  shapes: List<(Small, u8)>,
  lead: u16,
  spare: u8,
  dot_room: Small,
) {
  crowd = shapes.map(((label_room, weight)) => Candidate { label_room, weight: i128(weight) + 1 })
  crowd_weight = crowd.sum(each => each.weight)
  dominant = Candidate { label_room: 10, weight: crowd_weight + lead + 1 }
  room = 10 + dot_room + spare
  is_labeled = choose_labels([dominant] + crowd, room, dot_room, :minor)
  share = Int(crowd_weight * room / (crowd_weight + dominant.weight))
  expect is_labeled[0]
  expect room_needed(crowd, is_labeled[1..], dot_room) <= max(share, dot_room)
}
