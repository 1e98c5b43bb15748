fn after_a_second(take motion: Motion, forces: Forces) -> Motion {
  for _ in 0..ticks_per_second { motion.tick(forces) }
  motion
}

test "ten kilonewtons to spare bring ten tonnes to a meter a second, in a second" {
  motion = after_a_second(Motion(), Forces { pull: 12_000, slope: 3000, resistance: 5000 })
  expect motion.millimeters_per_second() == 1000
  expect motion.meters_per_second() == 1.0
  expect motion.meters().is_near(0.508, 0.001)
}

test "resistance stops the house, and doesn't send it back" {
  drifting = after_a_second(Motion(), Forces { current: -2000 })
  stopped = after_a_second(drifting, Forces { resistance: 7000 })
  expect stopped.momentum == 0
  expect stopped.travel < drifting.travel < 0
}
