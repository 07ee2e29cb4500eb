// Lemmas about the ledger's loads.
part of ledger

proof fn unused_beams_have_no_shares(shares: Shares, loads: Loads, bookings: Map<Text, Booking>) {
  require shares.follows(bookings)
  require every beam: BeamId, minute: Int {
    loads.of(beam, minute) == booked(bookings, beam, minute)
  }

  claim every beam: BeamId, minute: Int {
    if loads.of(beam, minute) == 0 {
      shares.extra_on(beam, minute) == 0 == shares.wanted_on(beam, minute)
    }
  } by {
    if loads.of(beam, minute) == 0 { nothing_on_an_unused_beam(shares, beam, minute) }
  }
}
