test "a load is given to the nearest hundred" {
  expect [0, 149, 150, 2089, 2311, 10_000].map(load => Int(rounded(load)))
    == [0, 100, 200, 2100, 2300, 10_000]
}

fn with_afloat(kilograms: u32) -> (Kilograms, Kilograms) {
  ground_and_water(Bearing.of([10_000 - kilograms], kilograms) else panic("something pushes"))
}

test "ground and water come to one house, even when both are halfway between two hundreds" {
  expect with_afloat(2707) == (7300, 2700)
  expect with_afloat(2750) == (7300, 2700)
}

test "ground or water that bears a little isn't said to bear nothing" {
  expect with_afloat(0) == (10_000, 0) and with_afloat(1) == (9900, 100)
  expect with_afloat(9999) == (100, 9900) and with_afloat(10_000) == (0, 10_000)
}
