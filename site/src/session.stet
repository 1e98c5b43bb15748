// The minga that's being watched, and what the viewer has chosen.
import ./minga/house { tick_seconds }
import ./minga/minga { Minga, Settings }
import ./minga/story

// After the feast has lasted this long, it's another family's turn.
const feast_seconds: F32 = 75

pub var settings = Settings {}
pub var current = Minga(1, Settings {})
pub var is_paused = false

// Counts the jumps in time or place, after each of which the picture starts afresh.
pub var cuts = 0

// Time that has passed, but isn't yet a whole tick.
var unspent: F32 = tick_seconds / 4

pub fn advance(seconds: F32) {
  if @is_paused { return }

  @unspent += seconds
  while @unspent >= tick_seconds {
    @current.tick(@settings)
    @unspent -= tick_seconds
  }

  if @current.seconds_home > feast_seconds { next_coast() }
}

pub fn choose(chosen: Settings) { @settings = chosen }
pub fn toggle_pause() { @is_paused = not @is_paused }
pub fn heave() { @current.call_heave() }

pub fn skip_ahead() {
  story.skip_ahead(edit @current, @settings)
  @cuts += 1
}

pub fn next_coast() {
  @current = Minga(@current.seed +% 1, @settings)
  @cuts += 1
}
