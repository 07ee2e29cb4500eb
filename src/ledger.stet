// The flights that have a call open. All calls share one ledger and edit it in place, where a panic
// would end the server, so this module is proved not to panic.
must not panic

pub shared port Bookings = Ledger { open, close }

pub type Ledger { flights: Set<Text> = Set() }

pub fn Ledger.new() -> Ledger { Ledger {} }

// Returns false if the flight is already open.
pub fn Ledger.open(edit self, flight: Str) -> Bool { @flights.add(flight) }

pub fn Ledger.close(edit self, flight: Str) { @flights.swap_remove(flight) }
