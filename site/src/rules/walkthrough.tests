import ./dealer { tray }

// The proof leaves out a call that panics, which this would catch.
test "every lesson, and a run of dealt trays, can be played to a cry" {
  expect solve(tray(each(1..30)), [false, true, true, false]).stage() == :crying
}
