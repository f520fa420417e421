// The three lines that the train can take, and how the table leans along each.
import vectors { vec2 }
import ./brush { Point }
import ./flow { Tilt, lean, level }
import ./physics { ticks_per_second }

pub table Line | label: Str      | difficulty: Str | stretches: List<Stretch> {
  meadow       | "Meadow Local"  | "gentle"        | meadow_stretches
  coast        | "Coast Express" | "lively"        | coast_stretches
  alpine       | "Alpine Spiral" | "wild"          | alpine_stretches
}

// The train heads to the right, with the window on its left. So a bend to the left leans the table
// toward the window, a climb sends sauce to the left, and the brakes send it to the right.
pub data Stretch { name: Text, seconds: Seconds, tilt: Tilt = level, is_tunnel: Bool = false }

type Seconds = Int where 1 <= it <= 10

const meadow_stretches: List<Stretch> = [
  Stretch { name: "Pulling away", seconds: 3, tilt: Tilt { x: -40 } },
  Stretch { name: "Millpond Curve", seconds: 5, tilt: Tilt { y: 90 } },
  Stretch { name: "The long straight", seconds: 2 },
  Stretch { name: "Orchard Bend", seconds: 6, tilt: Tilt { y: -110 } },
  Stretch { name: "Slowing for the halt", seconds: 4, tilt: Tilt { x: 70, y: 40 } },
]

const coast_stretches: List<Stretch> = [
  Stretch { name: "Pulling away", seconds: 3, tilt: Tilt { x: -80 } },
  Stretch { name: "Gull Point", seconds: 5, tilt: Tilt { y: -180 } },
  Stretch { name: "Smugglers' Cove", seconds: 5, tilt: Tilt { y: 200 } },
  Stretch { name: "Headland Tunnel", seconds: 4, tilt: Tilt { x: -90, y: 70 }, is_tunnel: true },
  Stretch { name: "Lighthouse Bend", seconds: 5, tilt: Tilt { x: 40, y: -200 } },
  Stretch { name: "Down to the harbor", seconds: 3, tilt: Tilt { x: 150 } },
]

const alpine_stretches: List<Stretch> = [
  Stretch { name: "The rack", seconds: 4, tilt: Tilt { x: -200 } },
  Stretch { name: "Devil's Elbow", seconds: 4, tilt: Tilt { x: -50, y: 280 } },
  Stretch { name: "Spiral Tunnel", seconds: 8, tilt: Tilt { x: -90, y: -300 }, is_tunnel: true },
  Stretch { name: "The high viaduct", seconds: 3 },
  Stretch { name: "Glacier Hairpin", seconds: 5, tilt: Tilt { x: 80, y: 320 } },
  Stretch { name: "A goat on the line!", seconds: 4, tilt: Tilt { x: 360 } },
]

pub fn Line.ticks(self) -> Int {
  @stretches.sum(stretch => stretch.seconds) * ticks_per_second
}

// The stretch that the train is on, and how many ticks it has been on it.
pub fn Line.stretch_at(self, tick: Int) -> (Stretch, Int)? {
  var start = 0
  for stretch in @stretches {
    end = start + stretch.seconds * ticks_per_second
    if start <= tick < end { return (stretch, tick - start) }
    start = end
  }

  none
}

// The train eases into each stretch and out again, and rocks a little all the way.
pub fn Line.tilt_at(self, tick: Int) -> Tilt {
  (stretch, since) = @stretch_at(tick) else return level
  time = F64(tick) / ticks_per_second
  from_ends = F64(min(since, stretch.seconds * ticks_per_second - since)) / ticks_per_second
  strength = ease(from_ends / 1.1)
  rocking = (time * 5.3).sin() * 9.0 + (time * 8.9).sin() * 5.0
  Tilt {
    x: lean(F64(stretch.tilt.x) * strength),
    y: lean((F64(stretch.tilt.y) + rocking) * strength),
  }
}

fn ease(progress: F64) -> F64 {
  t = progress.clamp(0.0, 1.0)
  t * t * (3.0 - 2.0 * t)
}

pub fn degrees(tilt: Tilt) -> Int {
  slope = vec2(F64(tilt.x), F64(tilt.y)).length() / 1000.0
  slope.atan().to_degrees().round().to_int_clamped(0, 90)
}

// ## The map

pub const ticks_per_waypoint = 12

// The track's shape, worked out from how the train leans on it.
pub fn Line.waypoints(self) -> List<Point> {
  var points: List<Point> = [vec2(0.0, 0.0)]
  var at: Point = vec2(0.0, 0.0), heading = 0.0
  for tick in 0..@ticks() by ticks_per_waypoint {
    heading += F64(@tilt_at(tick).y) * 0.00043
    at += vec2(heading.cos(), heading.sin())
    points.push(at)
  }

  points
}
