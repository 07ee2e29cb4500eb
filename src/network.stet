// The beams, which are read from the operator's file at startup and never change.
import json { Json }
import settings
import server/config
import ./earth { Circle, Point }
import ./route { Route }

const max_beams = 10_000

// This bounds the number of beams that a plan has to choose among in any one minute.
const max_overlap = 100

// A beam's position in the file.
pub type BeamId = u16

pub const max_units = 1_000_000_000

pub type Capacity = Int where 0 <= it <= max_units
pub type HandoverMinutes = Int where 1 <= it <= 10

data BeamFile is Json { handover_minutes: HandoverMinutes = 2, beams: List<BeamEntry> }

type BeamName = Text where 1 <= it.size <= 64

data BeamEntry {
  name: BeamName,
  lat: earth.Latitude,
  lon: earth.Longitude,
  radius_km: earth.RadiusKm,
  capacity: Capacity,
}

pub data Beam { name: Text, footprint: Circle, capacity: Capacity }

pub type Network {
  pub readonly beams: List<Beam>,
  pub readonly handover_minutes: HandoverMinutes,
  nearby: Map<earth.Cell, List<BeamId>>,  // The beams that may reach into each cell, in order.
}
  claim every cell: earth.Cell { is_listing(@nearby.get(cell) else [], @beams, cell) }

// Whether `ids` lists each of `beams` that may reach into a cell, in order.
spec fn is_listing(ids: [BeamId], beams: [Beam], cell: earth.Cell) -> Bool {
  (every j in 0..ids.size {
    ids[j] < beams.size and every i in 0..j { ids[i] < ids[j] }
  })
    and every id: BeamId {
      if id < beams.size and beams[id].footprint.may_reach(cell) { ids.has(id) }
    }
}

pub fn Network.new(take beams: List<Beam>, handover_minutes: HandoverMinutes) -> Network {
  require beams.size <= max_beams

  var nearby = Map<earth.Cell, List<BeamId>>()
  for id, beam in beams {
    invariant every cell: earth.Cell { is_listing(nearby.get(cell) else [], beams[..id], cell) }

    cells = beam.footprint.cells()
    for done, cell in cells {
      invariant every other: earth.Cell {
        is_listing(
          nearby.get(other) else [],
          beams[..if cells[..done].has(other) { id + 1 } else { id }],
          other,
        )
      }

      prove cells[..done + 1].count_of(cell) <= cells.count_of(cell)
      prove not cells[..done].has(cell)
      nearby.get_or_insert(cell, []).push(u16(id))
    }
  }

  Network { beams, handover_minutes, nearby }
}

pub fn Beam.holds_all(self, corners: [Point]) -> Bool {
  corners.all(corner => @footprint.holds(corner))
}

pub fn Network.load(file: Path) -> Network { from_file(settings.json_file<BeamFile>(file)) }

fn from_file(file: BeamFile) -> Network {
  if file.beams.size > max_beams {
    fail config.exit_error(2, "there are over {max_beams} beams")
  }

  beams = file.beams.map(entry => Beam {
    name: entry.name,
    footprint: Circle.new(Point.at(entry.lat, entry.lon), entry.radius_km),
    capacity: entry.capacity,
  })

  var names = Set<Text>()
  for beam in beams {
    if not names.add(beam.name) { fail config.exit_error(2, "two beams are named {beam.name}") }
    if beams.count(other => other.footprint.holds(beam.footprint.center)) > max_overlap {
      fail config.exit_error(2, "the center of {beam.name} is inside over {max_overlap} beams")
    }
  }

  Network.new(beams, file.handover_minutes)
}

// A beam that a flight is inside for the whole of some minute. `off_center` says how near it comes
// to the edge, from 0 at the center to 1000 on the edge itself.
pub data Cover { beam: BeamId, off_center: u16 }

// Whether a flight is inside a beam at the start and end of a minute, and at each turn between.
pub spec fn Network.is_inside(self, beam: BeamId, route: Route, minute: Int) -> Bool {
  beam < @beams.size
    and known_corners(route, minute) is some(corners)
    and every corner in corners { @beams[beam].footprint.holds(corner) }
}

// To a proof, this is none if working the corners out would panic.
fn known_corners(route: Route, minute: Int) -> List<Point>? { route.corners(minute) }

pub spec fn offers(covers: [Cover], beam: BeamId) -> Bool {
  any cover in covers { cover.beam == beam }
}

pub spec fn is_in_order(covers: [Cover]) -> Bool {
  every j in 0..covers.size {
    every i in 0..j { covers[i].beam < covers[j].beam }
  }
}

// Returns the beams that cover the flight in one minute, in the order of their ids.
pub fn Network.covers(self, route: Route, minute: Int) -> List<Cover> {
  claim every cover in result { @is_inside(cover.beam, route, minute) }
  claim every beam: BeamId {
    if @is_inside(beam, route, minute) { offers(result, beam) }
  }

  claim is_in_order(result)

  corners = route.corners(minute)
  prove every beam in @beams {
    if beam.holds_all(corners) { beam.footprint.may_reach(corners[0].cell()) }
  } by {
    earth.box_holds_circle(beam.footprint, corners[0])
  }

  candidates = @nearby.get(corners[0].cell()) else return []
  var covers = List<Cover>()
  for done, id in candidates {
    invariant is_in_order(covers)
    invariant every cover in covers {
      every later in candidates[done..] { cover.beam < later }
    }

    invariant every seen in candidates[..done] {
      if @beams[seen].holds_all(corners) { offers(covers, seen) }
    }

    beam = @beams[id]
    if not beam.holds_all(corners) { continue }
    var farthest = 0.0
    for corner in corners { farthest = max(farthest, beam.footprint.off_center(corner)) }
    thousandths = (farthest * 1000.0).round().to_int(0, 1000) else panic("a corner is outside")
    covers.push(Cover { beam: id, off_center: u16(thousandths) })
  }

  covers
}
