// The logs. One that's under the house rolls half as fast as the house goes, so it comes out at the
// back. Those that aren't needed ride on a rack.
import shading { Vec2, vec2 }
import ../land/coast { Coast }
import ./house { House, log_radius, tick_seconds }

pub const log_count = 12

pub type Place = under | loose | carried | stowed

// `turn` is how far it has rolled, in radians.
pub data Roller { place: Place, at: Vec2, turn: F32 = 0 }

pub fn laid_out(load: House, spacing: F32) -> List<Roller> {
  List.filled_by(log_count, number => {
    x = load.bow() - 0.6 - F32(number) * spacing
    if x > load.stern() {
      Roller { place: :under, at: vec2(x, load.underside(x) - log_radius), turn: x }
    } else {
      Roller { place: :stowed, at: rack_slot(load, 0), turn: x }
    }
  })
}

fn rack_slot(load: House, slot: Int) -> Vec2 {
  load.point(vec2(-3.82, 1.45 + F32(slot) * log_radius * 1.2))
}

pub fn under_house(logs: [Roller]) -> List<F32> {
  logs.filter(log => log.place == :under).map(log => log.at.x)
}

// How far the bow overhangs the first log.
pub fn overhang(logs: [Roller], load: House) -> F32 {
  load.bow() - (under_house(logs).max() else load.stern())
}

// Where the water is too deep to work in, the logs are lashed to the house and go with it.
pub fn tick(edit logs: [Roller], load: House, land: Coast, are_lashed: Bool) {
  var slot = 0
  for edit log in logs {
    match log.place {
      :under => log.roll(load, land, are_lashed)
      :loose if are_lashed => log.place = :stowed
      :loose => log.at = log.at.mix(land.ground_at(log.at.x) + vec2(0, log_radius * 0.8), 0.1)
      :carried => {}
      :stowed => {
        log.at = (log.at + vec2(load.speed() * tick_seconds, 0)).mix(rack_slot(load, slot), 0.08)
        slot += 1
      }
    }
  }
}

fn Roller.roll(edit self, load: House, land: Coast, are_lashed: Bool) {
  moved = load.speed() * tick_seconds
  x = @at.x + (if are_lashed { moved } else { moved / 2 })
  if not are_lashed { @turn -= moved / 2 / log_radius }

  // Past the flat of the skids, a log keeps to their line and not to their upturned ends.
  against_skids = load.underside(x) - min(house.upturn(x - load.x()), 0.08) - log_radius

  // The skids can press it into the ground, but only a lashing can lift it off.
  y = if are_lashed { against_skids } else { min(against_skids, land.height(x) + log_radius) }
  @at = vec2(x, shading.mix(@at.y, y, 0.4))
  if x < load.stern() - 0.2 { @place = :loose }
}
