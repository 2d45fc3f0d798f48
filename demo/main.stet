// Prints the rain budget of an 18 GHz hop that leaves a coast, passes a storm-prone ridge and turns
// north at a reflector. The figures are only for illustration.
import rainzones { Point, Zone }

// A disc of the map that has its own rain rate, in mm/h.
data Region { name: Text, centre: Point, radius: F64, rain_rate: F64 }

// The first region that has the point wins, and the rest of the map is plain.
fn zone_at(regions: [Region], point: Point) -> Zone {
  for region in regions {
    offset = point - region.centre
    if offset.east.hypot(offset.north) < region.radius {
      return zone_at_18_ghz(region.name, region.rain_rate)
    }
  }

  zone_at_18_ghz("plain", 28)
}

fn zone_at_18_ghz(name: Str, rain_rate: F64) -> Zone {
  Zone { name, rain_rate, k: 0.07078, alpha: 1.0818 }
}

fn print_metres(label: Str, metres: Int) { Console.print(label + "{metres}".pad_start(9)) }

fn main() {
  regions = [
    Region { name: "coast", centre: Point { east: 0, north: 0 }, radius: 4, rain_rate: 42 },
    Region { name: "ridge", centre: Point { east: 7, north: 4 }, radius: 1.5, rain_rate: 60 },
  ]

  points = [Point { east: 0, north: 0 }, Point { east: 12, north: 5 }, Point { east: 12, north: 9 }]
  hop = rainzones.analyze(points, 0.01, point => zone_at(regions, point))

  Console.print("zone   from km    to km    dB/km       dB")
  for segment in hop.segments {
    figures = [
      F64(segment.start),
      F64(segment.end),
      segment.specific_attenuation,
      segment.attenuation(),
    ]
    columns = figures.map(figure => figure.to_fixed(3).pad_start(9))
    Console.print("{segment.zone.name}{columns.join("")}")
  }

  total = hop.total_attenuation.to_fixed(1)
  average = hop.average_attenuation.to_fixed(2)
  Console.print("{total} dB over {F64(hop.length)} km, or {average} dB/km on average")

  reference = hop.reference_fade(18)
  working = "{F64(reference.length)} km with a factor of {reference.factor.to_fixed(4)}"
  Console.print("reference fade: {reference.attenuation.to_fixed(1)} dB, from {working}")
  for percent in [0.001, 0.01, 0.1, 1.0] {
    Console.print(
      "fade for {percent}% of the year: {hop.fade_exceeded(18, percent).to_fixed(1)} dB"
    )
  }

  for margin in [60.0, 35.0, 2.0] {
    Console.print("outage with a {margin} dB margin: {hop.outage(18, margin)}")
  }

  listing = hop.in_whole_metres()
  Console.print("zone    metres")
  for row in listing.rows { print_metres(row.name, row.metres) }
  print_metres("total", listing.metres)
}
