// The beams, which are read from the operator's file at startup and never change.
import json { Json }
import settings
import server/config
import ./earth { Circle, Point }
import ./route { Route }

const max_beams = 10_000

// This bounds the number of beams that a plan has to choose among in any one minute.
const max_overlap = 100

// A beam's position in the file.
pub type BeamId = u16

pub const max_units = 1_000_000_000

pub type Capacity = Int where 0 <= it <= max_units
pub type HandoverMinutes = Int where 1 <= it <= 10

data BeamFile is Json { handover_minutes: HandoverMinutes = 2, beams: List<BeamEntry> }

type BeamName = Text where 1 <= it.size <= 64

data BeamEntry {
  name: BeamName,
  lat: earth.Latitude,
  lon: earth.Longitude,
  radius_km: earth.RadiusKm,
  capacity: Capacity,
}

pub data Beam { name: Text, footprint: Circle, capacity: Capacity }

pub type Network {
  pub readonly beams: List<Beam>,
  pub readonly handover_minutes: HandoverMinutes,
  nearby: Map<earth.Cell, List<BeamId>>,  // The beams that may reach into each cell, in order.
}

pub fn Network.new(take beams: List<Beam>, handover_minutes: HandoverMinutes) -> Network {
  require beams.size <= max_beams

  var nearby = Map<earth.Cell, List<BeamId>>()
  for id, beam in beams {
    for cell in beam.footprint.cells() { nearby.get_or_insert(cell, []).push(u16(id)) }
  }

  Network { beams, handover_minutes, nearby }
}

pub fn Beam.holds_all(self, corners: [Point]) -> Bool {
  corners.all(corner => @footprint.holds(corner))
}

pub fn Network.load(file: Path) -> Network { from_file(settings.json_file<BeamFile>(file)) }

fn from_file(file: BeamFile) -> Network {
  if file.beams.size > max_beams {
    fail config.exit_error(2, "there are over {max_beams} beams")
  }

  beams = file.beams.map(entry => Beam {
    name: entry.name,
    footprint: Circle.new(Point.at(entry.lat, entry.lon), entry.radius_km),
    capacity: entry.capacity,
  })

  var names = Set<Text>()
  for beam in beams {
    if not names.add(beam.name) { fail config.exit_error(2, "two beams are named {beam.name}") }
    if beams.count(other => other.footprint.holds(beam.footprint.center)) > max_overlap {
      fail config.exit_error(2, "the center of {beam.name} is inside over {max_overlap} beams")
    }
  }

  Network.new(beams, file.handover_minutes)
}

// A beam that a flight is inside for the whole of some minute. `off_center` says how near it comes
// to the edge, from 0 at the center to 1000 on the edge itself.
pub data Cover { beam: BeamId, off_center: u16 }

// Whether a flight is inside a beam at the start and end of a minute, and at each turn between.
pub fn Network.is_inside(self, beam: BeamId, route: Route, minute: Int) -> Bool {
  beam < @beams.size and @beams[beam].holds_all(route.corners(minute))
}

// Returns the beams that cover the flight in one minute, in the order of their ids.
pub fn Network.covers(self, route: Route, minute: Int) -> List<Cover> {
  claim every cover in result { @is_inside(cover.beam, route, minute) }

  corners = route.corners(minute)
  candidates = @nearby.get(corners[0].cell()) else return []
  var covers = List<Cover>()
  for id in candidates {
    beam = @beams[id]
    if not beam.holds_all(corners) { continue }
    var farthest = 0.0
    for corner in corners { farthest = max(farthest, beam.footprint.off_center(corner)) }
    thousandths = (farthest * 1000.0).round().to_int(0, 1000) else panic("a corner is outside")
    covers.push(Cover { beam: id, off_center: u16(thousandths) })
  }

  covers
}
