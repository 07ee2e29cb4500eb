// Two beams of 5 units, with flights a and b, which need 3 each from minute 1.
fn two_flights() -> Ledger {
  var ledger = Ledger.new([5, 5])
  expect ledger.open("a", 3, 1) and ledger.open("b", 3, 1)
  ledger
}

test "a beam that's full in one minute is free in the next" {
  var ledger = two_flights()
  expect ledger.revise("a", 0, [:on(0)])
  expect not ledger.revise("b", 0, [:on(0), :on(0)])
  expect ledger.revise("b", 0, [:idle, :on(0)])
}

test "a handover needs room in both beams" {
  var ledger = two_flights()
  expect ledger.revise("a", 0, [:on(0), :handover(0, 1)])
  expect not ledger.has_room("b", 0, 2) and not ledger.has_room("b", 1, 2)
  expect not ledger.revise("b", 0, [:on(1), :handover(1, 0)])
}

test "a flight doesn't compete with its own booking, and a revision frees what it gives up" {
  var ledger = two_flights()
  expect ledger.revise("a", 0, [:on(0), :on(0)])
  expect ledger.revise("a", 0, [:on(0), :idle])
  expect ledger.has_room("b", 0, 2) and not ledger.has_room("b", 0, 1)
}

test "closing a flight frees even a handover under way, and leaves nothing in memory" {
  var ledger = two_flights()
  expect ledger.revise("a", 0, [:on(0), :handover(0, 1), :handover(0, 1)])
  expect ledger.revise("a", 2, [])
  expect not ledger.has_room("b", 1, 3)

  ledger.close("a")
  expect ledger.has_room("b", 1, 3) and ledger.loads.units.is_empty()
}

test "a beam or a flight that doesn't exist has no room" {
  var ledger = two_flights()
  expect not ledger.revise("a", 0, [:on(2)]) and not ledger.revise("c", 0, [:on(0)])
}
