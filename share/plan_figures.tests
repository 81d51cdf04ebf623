import ./testing/desks { mixed_desk }

test "a plan's figures count its frozen and protected pieces, and not a deleted one" {
  figures = PlanFigures(mixed_desk(), ["schools", "quiz", "election", "deleted"])
  expect figures.pieces.map(it => it.id) == ["schools", "quiz", "election"]
  expect figures.frozen_count == 1 and figures.protected_count == 1
  expect figures.left.monthly_saving == 150 and figures.left.hours == 1
  expect figures.ready.map(it => it.id) == ["unused"] and figures.ready_cost == 5
}
