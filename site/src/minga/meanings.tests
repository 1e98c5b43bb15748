// Helpers that read a caption as a viewer would, and judge whether it's true.
import ../land/coast
import ../rules/haul
import ../rules/motion { Motion }
import ./journeys { will }
import ./minga { Minga }
import ./stall
import ./story { caption }

pub fn teams_asked_for(minga: Minga) -> Int? {
  words = caption(minga)
  (try words.strip_prefix("The house is held fast. ")).cut(' ').0.to_int()
}

pub fn expect_true_caption(minga: Minga) {
  words = caption(minga)
  expect (words, is_true(words, minga)) == (words, true)
  expect words.contains("resting") == minga.is_halted()
}

// What a viewer takes each caption to mean. One that isn't listed here is never true.
fn is_true(words: Str, minga: Minga) -> Bool {
  (house, chosen, help) = (minga.house, minga.settings, minga.help())
  (x, afloat, level) = (house.x(), house.water_share(), minga.sea.level)
  footing = house.footing else panic("it's held up")
  to_rise = (chosen.tide else if x < coast.mid_channel { 1.3 } else { -1.3 }) - level
  is_stopped = house.speed().abs() < 0.02
  is_rolling = not minga.are_logs_lashed()
  is_far_team_hitched = minga.far.herd.any(team => team.is_hitched)
  if words.starts_with("The house is held fast.") {
    return is_stopped and teams_asked_for(minga) is some(asked) and asked > chosen.teams
  }

  if words.strip_suffix(" They'll finish resting first.") is some(rest) {
    return minga.is_halted() and is_true(rest, minga)
  }

  match words {
    "The oxen are resting. The drovers water them while they get their breath back." =>
      house.forces.pull == 0 and chosen.teams > 0 and minga.is_halted()
    "The oxen stand easy for a moment, and then they'll try again." => help.teams > 0
      and house.forces.pull == 0
      and will(minga, 11, later => later.help().pace > 0 or later.stage != minga.stage)
    "The golden light is the house's weight. Each log it leaves is carried to the front." =>
      afloat == 0 and is_rolling
    "The slope does the work here, and the stern rope holds the house to a walk." =>
      house.forces.pull == 0
        and footing.slope > footing.grip
        and house.speed() < 1.2
        and minga.near.folk.any(one => one.role == :hand and one.doing == :following)
    "Logs sink in wet ground. Set them closer, and each has less to bear." =>
      minga.land.bog(x) > 0.3 and is_rolling
    "The oxen take the house out onto the sand, as far as the tide allows." =>
      help.teams > 0 and minga.land.bog_at < x < coast.launching_place + 1
    "The oxen are taking up the ropes." => chosen.teams > help.teams
      and (x < coast.mid_channel or is_far_team_hitched)
      and will(minga, 30, later => later.help().teams > 0 or later.stage != minga.stage)
    "With no oxen on the ropes, it's up to the slope and the neighbours." =>
      chosen.teams == 0 and help.teams == 0 and help.boats == 0 and is_rolling
    "The sea keeps the neighbours from the house. It needs oxen." => chosen.teams == 0
      and help.boats == 0
      and max(level, level + to_rise) - minga.land.height(house.stern() - 2) > 0.35
    "¡Tira! The neighbours put their shoulders to the house." => help.neighbours > 0
    "The oxen go up to graze. The logs are lashed on, and everyone waits for the tide." =>
      help.teams == 0 and not is_rolling and house.forces.pull == 0 and to_rise > 0
    "The water takes up the load, and the golden roots melt into blue." =>
      afloat > 0 and to_rise > -0.06
    "The sea will come no closer, so the boats have to fetch the house." =>
      to_rise < 0.06 and help.teams == 0 and afloat < 1
    "The boats are coming to take the ropes." => chosen.boats > help.boats
      and will(minga, 30, later => later.help().boats > 0 or later.stage != minga.stage)
    "The house is going nowhere. It needs more boats." => is_stopped
      and help.boats == chosen.boats
      and chosen.boats < 3
      and (chosen.boats == 0 or (afloat < 1 and not would_boats_do_in_a_calm(minga)))
    "The sea carries the house. More neighbours are waiting across the channel." => afloat > 0.5
    "With no boat to tow it, the house drifts on the current." =>
      help.boats == 0 and (house.speed() != 0 or afloat == 1)
    "The tide goes out, and leaves the house on the sand." =>
      afloat == 0 and will(minga, 30, later => later.sea.level < level)
    "The tide goes out, and hands the house back to the ground." =>
      will(minga, 30, later => later.sea.level < level)
    "The tide is coming in, and lifts the house again." =>
      will(minga, 30, later => later.sea.level > level)
    "The sea will go no lower, so the oxen have to fetch the house." =>
      to_rise > -0.06 and help.boats == 0
    "The oxen are on their way down to take the ropes." =>
      not is_far_team_hitched and leaders_walk(minga) is some(uphill) and uphill < 1
    "The oxen are on their way up to shallower water, to pull from there." =>
      not is_far_team_hitched and leaders_walk(minga) is some(uphill) and uphill > 0
    "The far shore's oxen and neighbours take the ropes for the last climb." =>
      is_far_team_hitched and x > coast.mid_channel and help.boats == 0
    "Nobody is paid for a minga. The hosts serve mussels and potatoes from hot stones." =>
      x.is_near(coast.new_site, 0.5)
    else => false
  }
}

// How far up the far shore its first team will have gone when a team has the ropes, if one soon
// does.
fn leaders_walk(minga: Minga) -> F32? {
  var reached = minga.far.herd[0].feet.x
  is_coming = minga.settings.teams > 0
    and minga.house.x() > coast.mid_channel
    and will(minga, 30, later => {
      reached = later.far.herd[0].feet.x
      later.help().teams > 0 or later.stage != minga.stage
    })

  if is_coming { reached - minga.far.herd[0].feet.x } else { none }
}

// Whether the boats that are set would get the house moving from rest in 2 s, with no waves.
fn would_boats_do_in_a_calm(minga: Minga) -> Bool {
  footing = stall.footing_in_a_calm(minga) else panic("it's held up")
  var going = Motion()
  for _ in 0..2 * 60 {
    _ = haul.haul(edit going, footing, haul.Help { boats: minga.settings.boats, pace: 600 })
  }

  going.millimeters_per_second() >= 20
}
