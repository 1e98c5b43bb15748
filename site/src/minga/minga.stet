// One whole move, from the hill to the far shore. Nothing here needs a GPU. This file has its state
// and the order of a tick, and its parts have the steps.
import shading { mix, saturate }
import ../land/coast { Coast }
import ../land/sea { Sea, high_water, low_water }
import ../rules/breath { Breath, Effort }
import ../rules/drovers { Order, Signs }
import ../rules/haul { Boats, Help, Pace, Teams }
import ../rules/motion
import ./boats { Boat, Fairway }
import ./crowd
import ./house { House, tick_seconds }
import ./party { Party }
import ./porters
import ./rollers { Roller }
import ./stall { Stall }
import ./story
import ./teams
import ./walker { Reach }

part helpers, pace, rests, stages, tide

// What the viewer chooses. `rain` runs from 0 to 1, and `spacing` is in meters. With no `tide` to
// hold the sea at, it comes and goes when the minga needs it to.
pub data Settings {
  rain: F32 = 0.3,
  teams: Teams = 3,
  boats: Boats = 2,
  spacing: F32 = 1.7,
  tide: F32? = none,
}

// `wetness` follows the rain slowly. Three countdowns are in ticks: `heave_left` of a shout,
// `rope_left` of keeping the stern rope, and `slope_hushed` of keeping the slope's caption away.
pub type Minga {
  pub readonly seed: u16,
  pub readonly land: Coast,
  pub readonly sea: Sea = Sea {},
  pub readonly settings: Settings,
  pub readonly wetness: F32,
  pub readonly stage: Stage = :hauling,
  pub readonly house: House,
  pub readonly logs: List<Roller>,
  pub readonly near: Party,
  pub readonly far: Party,
  pub readonly fleet: List<Boat> = boats.moored(),
  pub readonly order: Order = :pull(0),
  pub readonly stall: Stall = Stall(),
  pub readonly seconds_home: F32 = 0,
  pub readonly slope_hushed: Int = 0,
  recent_efforts: List<Effort> = [],
  heave_left: Int = 0,
  rope_left: Int = 0,
  ticks: Int = 0,
}
  // A house that's going 2 cm a second, in either direction, isn't stalled.
  claim @stall.ticks == 0 or -20 < @house.motion.millimeters_per_second() < 20
  // A failed attempt is only kept for a house that's the oxen's to move, and has stalled for 2 s.
  claim @stall.failed_attempt is none or (@stall.ticks > 120 and @stage is :hauling | :climbing)
  // No shout runs in a halt.
  claim if @order == :halt { @heave_left == 0 }

pub fn Minga.new(seed: u16, settings: Settings) -> Minga {
  land = Coast(seed)
  var load = House(land)
  var logs = rollers.laid_out(load, settings.spacing)

  var near = Party(land, :near, load, settings.teams)

  // Before anyone sees it, the house settles and the porters bring the first logs forward.
  for _ in 0..480 {
    load.tick(land, Sea {}, settings.rain, rollers.under_house(logs), false, Help {})
    rollers.tick(edit logs, load, land, false)
    porters.work(edit near.crew, edit logs, load, land, settings.spacing)
  }

  far = Party(land, :far, load, 0)
  Minga { seed, land, settings, wetness: settings.rain, house: load, logs, near, far }
}

// From 0 at the old site to 1 at the new one.
pub fn Minga.progress(self) -> F32 {
  saturate((@house.x() - coast.old_site) / (coast.new_site - coast.old_site))
}

pub fn Minga.tick(edit self, settings: Settings) {
  // No stage, setting or shout moves the house by any other means.
  claim any pace: Pace {
    house.is_hauled(old @house, @house, Help { ..@help(), pace })
  }

  // The slope and the current are those of the coast and the sea that the viewer is shown.
  claim every contact in @house.contacts { house.has_grade_of(contact, @land) }
  claim if @house.footing is some(footing) { house.has_flow_of(footing, @sea) }

  // Nothing rolls from the handover on the near beach until the far shore's porters can reach it.
  claim if @stage is :launching | :crossing | :landing
      or (@stage == :climbing and not @far.can_reach(old @house)) {
    every contact in @house.contacts { contact.surface.friction == haul.dragging }
  }

  // Nobody pulls who wasn't asked to.
  claim @help().teams <= settings.teams and @help().boats <= settings.boats
  claim if @help().neighbours > 0 { @heave_left > 0 }

  // On the way, two or more grown-ups have the stern rope whenever the slope beats the grip.
  claim if @stage != :home and @house.footing is some(footing) and footing.slope > footing.grip {
    @rope_holders() >= 2
  }

  // Whatever makes the slope's caption go, it's hushed for the next 180 ticks, which are 3 s.
  claim if story.tells_of_slope(old self) and not story.tells_of_slope(self) {
    @slope_hushed == 180
  } else {
    @slope_hushed == max(old @slope_hushed - 1, 0)
  }

  // Oxen that are halted or standing easy give no pull, and nobody else does for them.
  claim if @order is :halt | :stand_easy(_) { @house.forces.pull == 0 }

  // Each team's breath follows its effort, and none pulls without any.
  claim teams.has_breathed(old @near.herd, @near.herd, @effort())
  claim teams.has_breathed(old @far.herd, @far.herd, @effort())
  claim if is_any_spent(old self, self) { @house.forces.pull == 0 }

  // A halt begins just when a team on the ropes is spent, and lasts while one that's set is short.
  claim (@order == :halt)
    == (is_any_spent(old self, self) or (old @order == :halt and is_any_short(old self, self)))

  // A rest doesn't count toward a stall, and doesn't end one unless the house moves.
  claim if @is_resting() {
    @stall.ticks == (if @house.is_still() { old @stall.ticks } else { 0 })
  }

  // Teams that begin to stand easy at a stalled house are known to be too few. That attempt is
  // kept until the house moves, is no longer theirs to move, or they fail again.
  claim if @house.is_still() and @stage is :hauling | :climbing {
    if old @order is :pull(_) and @order is :stand_easy(_) and @stall.ticks > 120 {
      stall.teams_too_few(self) == @help().teams
    } else {
      identical(@stall.failed_attempt, old @stall.failed_attempt)
    }
  }

  (told_of_slope, were_resting) = (story.tells_of_slope(self), @is_resting())

  // A stall is only known once the house has had its chance to move, so it's set aside until then.
  stall_so_far = replace(edit @stall, Stall())

  // The weather and the tide decide who has the house.
  @settings = settings
  @pass_time()
  @move_tide()
  @move_stage()

  // They take hold of it, and the drovers decide whether the oxen pull.
  were_hitched = @teams_hitched()
  @move_helpers()
  @give_order(were_hitched)
  prove (@order == :halt)
    == (is_any_spent(old self, self) or (old @order == :halt and is_any_short(old self, self)))

  // The pace is set before the house bobs. The neighbours go by its footing afterward, so it's
  // never left unheld for an instant.
  pace = @pace()
  @house.find_footing(@land, @sea, @wetness, rollers.under_house(@logs), @are_logs_lashed())
  @tend_stern_rope()
  @move_crowds()
  @move_house(pace)

  // What came of it.
  @breathe()
  @stall = stall_so_far.after_tick(self, pace, were_resting)
  @slope_hushed = story.slope_hush_after_tick(self, told_of_slope)
  prove house.is_hauled(old @house, @house, Help { ..@help(), pace })
}

fn Minga.pass_time(edit self) {
  @ticks += 1
  @heave_left = max(@heave_left - 1, 0)
  @wetness = mix(@wetness, @settings.rain, tick_seconds / 4)
}

fn Minga.move_house(edit self, pace: Pace) {
  proved require @stall.ticks == 0

  are_lashed = @are_logs_lashed()
  @house.move_along(@help_at(pace))
  rollers.tick(edit @logs, @house, @land, are_lashed)
}
