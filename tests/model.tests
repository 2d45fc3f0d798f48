// Compares the package with plain models, on generated paths and climates.
import rainzones { Km, Point, Zone }

// The climate is a strip of bands, each with a width in millimetres. There are few kinds, so that a
// path often comes back to a zone.
type Kind = Int where 0 <= it <= 2
type Millimetres = Int where 1 <= it <= 40
data Band { kind: Kind, width: Millimetres }
type Bands = List<Band> where 1 <= it.size <= 12

// A path along the strip, which goes back and forth between these positions in millimetres.
type Stop = Int where 0 <= it <= 200
type Stops = List<Stop> where it.size <= 6

fn zone_of(kind: Int) -> Zone {
  Zone { name: "{kind}", rain_rate: F64(kind * kind), k: 2, alpha: 0.5 }
}

// The bands repeat for as long as the strip goes on.
fn kind_at(bands: [Band], position: Int) -> Int {
  var left = position % bands.sum(band => band.width)
  for band in bands {
    if left < band.width { return band.kind }
    left -= band.width
  }

  panic("the position is less than the bands' total width")
}

// The kind of zone at each millimetre of the path, by walking all of them.
fn true_kinds(bands: [Band], stops: [Stop]) -> List<Int> {
  var kinds = List<Int>(), position: Int = stops.first() else 0
  for stop in stops {
    while position != stop {
      kinds.push(kind_at(bands, position))
      position += (stop - position).sign()
    }
  }

  kinds
}

fn hop_along(bands: [Band], stops: [Stop], tolerance: Int) -> rainzones.Hop {
  points = stops.map(stop => Point { east: 5, north: F64(stop) / 1e6 })
  rainzones.analyze(points, Km.units(tolerance), point => {
    zone_of(kind_at(bands, (point.north * 1e6).round().to_int() else panic("it's on the strip")))
  })
}

// The zone that the hop gives to each millimetre.
fn reported_zones(hop: rainzones.Hop) -> List<Zone> {
  hop.segments.flat_map(segment => List.filled(segment.length().units, segment.zone))
}

test "the finest tolerance gives every millimetre its true zone" (bands: Bands, stops: Stops) {
  kinds = true_kinds(bands, stops)
  hop = hop_along(bands, stops, 1)
  expect reported_zones(hop) == kinds.map(zone_of)

  // A zone's specific attenuation is twice its kind.
  expect hop.total_attenuation.is_near(F64(2 * kinds.sum()) / 1e6, 1e-15)
}

test "a tolerance as short as the shortest stretch changes nothing" (bands: Bands, stops: Stops) {
  stretches = true_kinds(bands, stops).chunks_by(kind => kind).map(stretch => stretch.size)
  expect hop_along(bands, stops, stretches.min() else 1) == hop_along(bands, stops, 1)
}

test "each point gets a zone that the path was in less than the tolerance before" (
  bands: Bands,
  stops: Stops,
  tolerance: Millimetres,
) {
  truth = true_kinds(bands, stops).map(zone_of)
  hop = hop_along(bands, stops, tolerance)
  reported = reported_zones(hop)
  expect reported.size == truth.size and hop.length.units == truth.size
  for distance, zone in reported {
    expect truth[max(0, distance - tolerance + 1)..distance + 1].has(zone)
    expect hop.segments.count(segment => segment.has(Km.units(distance))) == 1
    expect hop.segment_at(Km.units(distance)) is some(segment) and segment.zone == zone
  }

  // Every split is at a real change of zone.
  for segment in hop.segments {
    start = segment.start.units
    expect truth[start] == segment.zone and (start == 0 or truth[start - 1] != segment.zone)
  }
}

test "a zone that's only touched at the start or a corner gets one millimetre" (
  bands: Bands,
  stops: Stops,
  tolerance: Millimetres,
) {
  kinds = true_kinds(bands, stops)
  hop = hop_along(bands, stops, tolerance)
  for count in 1..stops.size {
    corner = true_kinds(bands, stops[..count]).size
    kind = kinds.get(corner) else continue
    if kinds.get(corner - 1) != kind and kinds.get(corner + 1) != kind {
      expect hop.segment_at(Km.units(corner)) is some(segment)
        and (segment.start.units, segment.end.units, segment.zone)
          == (corner, corner + 1, zone_of(kind))
    }
  }
}

type Coordinate = Int where -20 <= it <= 20
type Corners = List<(Coordinate, Coordinate)> where it.size <= 5

// The radius is chosen so that no leg between whole coordinates only grazes the circle.
const radius = 9.87654321

// The length of a leg that's inside the circle, by solving for where the two meet.
fn length_inside(from: Point, to: Point) -> F64 {
  (east, north) = (to.east - from.east, to.north - from.north)
  length = east.hypot(north)
  if length == 0 { return 0.0 }
  nearest = -(from.east * east + from.north * north) / length
  miss = (from.east * north - from.north * east) / length
  if miss.abs() >= radius { return 0.0 }
  half_chord = (radius * radius - miss * miss).sqrt()
  max(0.0, min(length, nearest + half_chord) - max(0.0, nearest - half_chord))
}

test "a round storm weakens a path by as much as geometry says" (corners: Corners) {
  points = corners.map(((east, north)) => Point { east: F64(east), north: F64(north) })
  hop = rainzones.analyze(points, 0.02, point => {
    zone_of(if point.east.hypot(point.north) < radius { 2 } else { 1 })
  })

  var length = 0.0, inside = 0.0
  for index in 1..points.size {
    leg = points[index] - points[index - 1]
    length += leg.east.hypot(leg.north)
    inside += length_inside(points[index - 1], points[index])
  }

  expect F64(hop.length).is_near(length, 0.51e-6)
  expect hop.segments.sum(segment => segment.length()) == hop.length

  // Each end of a segment may be off by 1.5 mm, where the attenuation changes by 2 dB/km.
  expect hop.total_attenuation.is_near(2 * length + 2 * inside, 3e-6 * F64(hop.segments.size))
}

// From 2 mm to 1 km, with as many short ones as long ones.
type Digits = Int where 2 <= it <= 1000
type Scale = Int where 0 <= it <= 3
type Heading = Int where 0 <= it <= 180
type RingCount = Int where 1 <= it <= 30

// The path comes up from the south to a corner, and leaves it in any other direction. Unlike the
// strip's lookup, this one doesn't round its point, so it sees what the floats have done.
test "rings as wide as the tolerance are all found, each within 1.5 mm of its place" (
  start: Coordinate,
  east: Coordinate,
  north: Coordinate,
  heading: Heading,
  digits: Digits,
  scale: Scale,
  count: RingCount,
) {
  tolerance = Km.units(digits * 10.pow(scale))
  width = F64(tolerance)
  corner = Point { east: F64(east) / 10, north: F64(north) / 10 }
  angle = F64(heading).to_radians()
  approach = Point { east: F64(start) / 7, north: 1 }
  departure = Point { east: angle.cos(), north: angle.sin() } * width * F64(count)
  hop = rainzones.analyze([corner - approach, corner, corner + departure], tolerance, point => {
    offset = point - corner
    ring = if offset.north < 0 { 0.0 } else { (offset.east.hypot(offset.north) / width).floor() }
    zone_of(ring.to_int() else panic("it's near the corner"))
  })

  expect hop.segments.map(segment => segment.zone) == List.filled_by(count, zone_of)
  for ring in 1..count {
    place = approach.east.hypot(approach.north) + width * F64(ring)
    expect F64(hop.segments[ring].start).is_near(place, 1.501e-6)
  }
}

test "no points and no zone give an attenuation that's negative or isn't finite" (
  points: List<Point>,
  zone: Zone,
) {
  hop = rainzones.analyze(points, 1_000_000_000_000, _ => zone) catch _ { return }
  for figure in [hop.total_attenuation, hop.average_attenuation] {
    expect figure.is_finite() and figure >= 0
  }
}
