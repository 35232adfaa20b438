// The events that are marked along the top of the chart.
import ./readings { Point, is_next }
import ./spans { Span }

pub table Kind  | label: Str {
  door          | "Door open"
  damage        | "Damaged"
  restart       | "Restart"
  clock_jump    | "Clock jump"
  clock_stopped | "Clock stopped"
}

// A mark runs between two points, which are the same one for an event that takes no time.
pub data Mark { kind: Kind, from: Size, to: Size }

pub fn find(points: [Point], parts: [Span]) -> List<Mark> {
  var found = List<Mark>()
  for index, point in points {
    if point.slot is :damaged(_) { found.push(Mark { kind: :damage, from: index, to: index }) }
    event = point.slot.record()?.event else continue
    match event {
      :door(_, true) => found.push(Mark { kind: :door, from: index, to: last_open(points, index) })
      :restart(_) => found.push(Mark { kind: :restart, from: index, to: index })
      else => continue
    }
  }

  for span in parts {
    kind: Kind = match span.state {
      :unknown(:clock_jump) => :clock_jump
      :unknown(:clock_stopped) => :clock_stopped
      else => continue
    }

    found.push(Mark { kind, from: span.from, to: span.to })
  }

  found
}

// How far the door is known to have stayed open. A lost record or a power cut could hide its
// closing.
fn last_open(points: [Point], opened: Size) -> Size {
  for index in opened + 1..points.size {
    event = points[index].slot.record()?.event
    if not is_next(points[index - 1].slot, points[index].slot) or event is some(:restart(_)) {
      return index - 1
    }

    if event is some(:door(_, _)) { return index }
  }

  points.size - 1
}
