// The pairs of neighbours who carry each log from the back of the house to the front.
import shading { mix, vec2 }
import ../land/coast { Coast }
import ./house { House, log_radius }
import ./rollers { Roller }
import ./walker { Reach, Walker, toward }

pub const pairs = 3

const trot: F32 = 2.6
const shoulder_height: F32 = 1.72

// A log is lifted or lowered this many times a second.
const handling: F32 = 1.7

pub type Job = free | fetching(Size) | carrying(Size) | laying(Size)

// `raised` runs from 0 with the log on the ground to 1 with it on their shoulders.
pub data Pair { feet: Walker, job: Job = :free, raised: F32 = 0 }

pub fn gather(x: F32) -> List<Pair> {
  List.filled_by(pairs, number => Pair { feet: Walker { x: x - F32(number) * 2.4 } })
}

pub fn Pair.held(self) -> Size? {
  match @job {
    :carrying(log) | :laying(log) => log
    else => none
  }
}

pub fn work(edit crew: [Pair], edit logs: [Roller], load: House, land: Coast, spacing: F32) {
  for number in 0..crew.size {
    crew[number].job = next_job(crew, crew[number], edit logs, load, spacing)
    queue = crew.count(other => other.held() is not none and other.feet.x > crew[number].feet.x)
    edit pair = crew[number]
    goal = match pair.job {
      :free => load.stern() - 1.4 - F32(number) * 0.8
      :fetching(log) => logs[log].at.x
      :carrying(_) if pair.raised < 1 => pair.feet.x
      :carrying(_) => load.bow() + 0.3 - F32(queue) * 2.6
      :laying(_) => load.bow() + 0.3
    }

    pair.feet.walk(goal, trot, 1)
    pair.raised = toward(pair.raised, if pair.job is :carrying(_) { 1 } else { 0 }, handling)
    if pair.held() is some(log) {
      grip = land.ground_at(pair.feet.x) + vec2(0, mix(log_radius, shoulder_height, pair.raised))
      logs[log].at = logs[log].at.mix(grip, 0.5)
    }
  }
}

fn next_job(crew: [Pair], pair: Pair, edit logs: [Roller], load: House, spacing: F32) -> Job {
  match pair.job {
    :free => if log_to_fetch(crew, logs) is some(log) { :fetching(log) } else { :free }
    :fetching(log) if pair.feet.is_at(logs[log].at.x) => {
      // If the others are all waiting at the front, one more log there would be no use.
      is_spare =
        crew.count(other => other.held() is not none and other.feet.x > load.x()) == pairs - 1
      logs[log].place = if is_spare { :stowed } else { :carried }
      if is_spare { :free } else { :carrying(log) }
    }
    :carrying(log) if pair.feet.is_at(load.bow()) and is_log_due(crew, logs, load, spacing) =>
      :laying(log)
    :laying(log) if pair.raised == 0 => {
      logs[log].place = :under
      :free
    }
    else => pair.job
  }
}

// They begin a little early, since the house goes on while they stoop.
fn is_log_due(crew: [Pair], logs: [Roller], load: House, spacing: F32) -> Bool {
  rollers.overhang(logs, load) >= spacing - 0.3 and not crew.any(pair => pair.job is :laying(_))
}

// A log that's been left behind comes first. The rack is only for when too few are on their way.
fn log_to_fetch(crew: [Pair], logs: [Roller]) -> Size? {
  if unclaimed(crew, logs, :loose) is some(log) { return log }
  if crew.all(pair => pair.job is :free | :laying(_)) {
    unclaimed(crew, logs, :stowed)
  } else {
    none
  }
}

fn unclaimed(crew: [Pair], logs: [Roller], place: rollers.Place) -> Size? {
  for number, log in logs {
    if log.place == place and not crew.any(pair => pair.job == :fetching(number)) { return number }
  }

  none
}

// With no logs to carry, they put theirs on the rack and stand on dry land near x.
pub fn rest(edit crew: [Pair], edit logs: [Roller], reach: Reach, x: F32) {
  for number, edit pair in crew {
    if pair.held() is some(log) { logs[log].place = :stowed }
    (pair.job, pair.raised) = (:free, 0)
    apart = F32(number) * 2.7
    pair.feet.walk(reach.ashore(x, 1) - apart * reach.seaward(), trot * 0.8, reach.seaward())
  }
}
