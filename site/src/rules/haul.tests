fn on_land(friction: Friction, grade: Grade) -> Footing {
  Footing.of(Bearing.of([1], 0) else panic("it's held up"), [Surface { friction, grade }], 500)
}

fn afloat(flow: Flow) -> Footing {
  Footing.of(Bearing.of([], 1) else panic("it floats"), [], flow)
}

fn settled_speed(footing: Footing, help: Help) -> Int {
  var motion = Motion()
  for _ in 0..1800 { _ = haul(edit motion, footing, help) }
  motion.millimeters_per_second()
}

test "each surface counts by the load that's on it" {
  bearing = Bearing.of([1, 2], 1) else panic("it's held up")
  surfaces = [Surface { friction: 400, grade: 100 }, Surface { friction: 50, grade: -200 }]
  footing = Footing.of(bearing, surfaces, 0)
  expect (footing.grip, footing.slope, footing.afloat) == (12_500, 7500, 2500)
}

test "two teams stick in mud that three get through" {
  mud = on_land(280, 0)
  expect mud.teams_to_budge() == 3
  expect settled_speed(mud, Help { teams: 2, pace: 600 }) == 0
  expect settled_speed(mud, Help { teams: 3, pace: 600 }) == 600
  expect settled_speed(mud, Help { teams: 2, neighbours: 8, pace: 600 }) == 600
}

test "helpers that would only make the house creep aren't enough to free it" {
  expect on_land(248, 0).teams_to_budge() == 2
  expect on_land(248, 0).teams_to_get_going() == 3 and on_land(247, 0).teams_to_get_going() == 2
  expect on_land(250, 0).boats_to_get_going() == 2 and on_land(249, 0).boats_to_get_going() == 1
}

test "a slope moves the house with nobody pulling, and the stern rope holds it to a walk" {
  expect settled_speed(on_land(50, -200), Help { pace: 400 }) == 400
}

test "a floating house takes the speed of the current, and one on land ignores it" {
  expect settled_speed(afloat(-300), Help {}) == -300
  expect settled_speed(on_land(0, 0), Help { pace: 400 }) == 0
}

expect on_land(dragging, steepest).teams_to_budge() == most_teams
