// The minga that's being watched, and what the viewer has chosen.
import ./minga/house { tick_seconds }
import ./minga/minga { Minga, Settings }

pub var settings = Settings {}
pub var current = Minga(1, Settings {})

// Time that has passed, but isn't yet a whole tick.
var unspent: F32 = tick_seconds / 4

pub fn advance(seconds: F32) {
  @unspent += seconds
  while @unspent >= tick_seconds {
    @current.tick(@settings)
    @unspent -= tick_seconds
  }
}
