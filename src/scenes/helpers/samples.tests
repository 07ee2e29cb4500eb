// The routes that most scenes fly, and their plans among main.tests' three beams.
import ./client { Stop, stop }

// This flight is already in the air when a scene begins. It flies 1.4 degrees in ten minutes.
pub fn under_way() -> List<Stop> { [stop("08:50", 0.0), stop("10:30", 14.0)] }

// The plan of a flight that's `under_way`, and has room in every beam.
pub const usual_plan: List<Text> = [
  "09:01-09:14 west",
  "09:14-09:16 west>middle",
  "09:16-10:04 middle",
  "10:04-10:06 middle>east",
  "10:06-10:30 east",
]

pub fn usual_plan_with(units: [Int]) -> List<Text> {
  List.filled_by(usual_plan.size, i => "{usual_plan[i]} {units[i]}")
}

// It flies a degree in five minutes, and is halfway between two beams at 09:27 and at 10:02.
pub fn eastbound() -> List<Stop> { [stop("09:10", 0.1), stop("10:20", 14.1)] }

pub const eastbound_plan: List<Text> = [
  "09:10-09:26 west",
  "09:26-09:28 west>middle",
  "09:28-10:01 middle",
  "10:01-10:03 middle>east",
  "10:03-10:20 east",
]

// What's left for that flight when middle is full.
pub const plan_without_middle: List<Text> = [
  "09:10-09:31 west",
  "09:58-10:20 east",
  "lost 09:31-09:58 no_capacity",
]

pub fn parked_at(lon: F64, from: Str = "08:50", until: Str = "10:00") -> List<Stop> {
  [stop(from, lon), stop(until, lon)]
}

pub fn a_day_early(line: Str) -> Text { line.replace("2027-03-01", "2027-02-28") }
