// A map of the line, with the train on it during a ride.
import ../brush { Point }
import ../railway { Line, ticks_per_waypoint }

pub view RouteMap(line: Line, tick: Int? = none) {
  live points = line.waypoints()
  live box = bounds(@points)
  live passed = @points[..min((tick else 0) / ticks_per_waypoint + 1, @points.size)].list()

  <svg
    class="map"
    viewBox="{@box.0.x} {@box.0.y} {@box.1.x} {@box.1.y}"
    role="img"
    aria-label="A map of the {line.label}"
  >
    <polyline class="sleepers" points={path_of(@points)}/>
    <polyline class="track" points={path_of(@points)}/>
    <polyline class="passed" points={path_of(@passed)}/>
    if @points.last() is some(end) { <circle class="station" cx={end.x} cy={end.y} r="2"/> }
    if @passed.last() is some(train) { <circle class="train" cx={train.x} cy={train.y} r="3"/> }
  </svg>
}

// The top left corner and the size of a box around the points, with a margin.
fn bounds(points: [Point]) -> (Point, Point) {
  var low = Point.zero(), high = Point.zero()
  for point in points { (low, high) = (low.min(point), high.max(point)) }
  (low - 5.0, high - low + 10.0)
}

fn path_of(points: [Point]) -> Text {
  points.map(point => "{point.x.to_fixed(1)},{point.y.to_fixed(1)}").join(" ")
}
