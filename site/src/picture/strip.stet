// The strip of land behind the cut, where the oxen and the neighbours stand.
import shading { vec2 }
import ../minga/crowd { Neighbour }
import ../minga/teams { Team }
import ../minga/walker { Walker }
import ./backdrop
import ./scene { Scene }
import ./sketch { Sketch }

// The strip is drawn in two rows, so that things can come between them.
pub type Row = back | front

// The house comes between the teams' rows. They change over halfway from the lane in which they
// pull to the one in which they follow.
pub fn row_of_team(team: Team) -> Row {
  if team.feet.lane > 0.5 { :back } else { :front }
}

// The pit and the table come between the neighbours' rows, and begin at about this lane. Only the
// children, when they play, are in front of it.
pub fn row_of_neighbour(one: Neighbour) -> Row {
  if one.feet.lane > 0.3 { :back } else { :front }
}

// Begins a figure. Those at the back are a little higher up, and smaller.
pub fn stand(edit sketch: Sketch, scene: Scene, feet: Walker, size: F32 = 1, tilt: F32 = 0) {
  back = feet.lane * 0.85
  at = scene.coast.ground_at(feet.x) + vec2(0, 0.05 + back)
  sketch.place(
    at,
    scale: size * (1 - feet.lane * 0.14),
    facing: feet.facing,
    tilt: tilt,
    waterline: back * (1 + backdrop.strip_fall),
  )
}

// People stand upright, but a team is long enough to follow the slope.
pub fn stand_team(edit sketch: Sketch, scene: Scene, team: Team) {
  stand(edit sketch, scene, team.feet, tilt: scene.coast.grade(team.feet.x))
}
