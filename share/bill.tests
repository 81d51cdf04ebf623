import ./testing/desks { mixed_desk }

test "each service is in the part that says what it would take to stop paying for it" {
  bill = Bill(mixed_desk())
  expect bill == Bill { unused: 5, freeable: 1_550, held: 9_000, no_longer_paid: 70 }
  expect bill.total() == 10_555
}

expect Bill(Desk { services: [], pieces: [] }) == Bill {}
