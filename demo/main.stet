// Lays out a rail for a photo library, and follows a finger that looks for one photo.
import indexrail { lay_out }
import ./samples

fn main() {
  rail = lay_out(samples.photos(14, 10), 320) else return

  for mark in rail.marks {
    text = match mark.kind {
      :label(name) => name
      :dot => "•"
    }

    indent = "  ".repeat(mark.path.size)
    Console.print("{mark.start.zero_pad(3)}{indent}{text} ({mark.item_count} photos)")
  }

  // The finger touches the rail, and then moves down 8 pixels at a time as it slides away.
  var position = 170, drag = rail.start_drag(position)
  Console.print("\nA touch at {position} shows photo {drag.item()}.")
  for distance in [0, 60, 120, 180, 240] {
    position += 8
    photo = drag.move_to(position, distance)
    Console.print("Moving to {position}, {distance} away from the rail, shows photo {photo}.")
  }

  if rail.position_of(drag.item()) is some(thumb) { Console.print("Its thumb is at {thumb}.") }
}
