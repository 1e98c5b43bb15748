// One whole move, from the hill to the far shore. Nothing here needs a GPU.
import shading { mix, saturate }
import ../land/coast { Coast }
import ../land/sea { Sea, high_water, low_water }
import ../rules/breath { Breath, Effort }
import ../rules/drovers { Order, Signs }
import ../rules/haul { Boats, Help, Pace, Teams }
import ../rules/motion
import ./boats { Boat, Fairway }
import ./crowd
import ./house { House, tick_seconds }
import ./party { Party }
import ./porters
import ./rollers { Roller }
import ./stall { Stall }
import ./story
import ./teams
import ./walker { Reach }

// What the viewer chooses. `rain` runs from 0 to 1, and `spacing` is in meters. With no `tide` to
// hold the sea at, it comes and goes when the minga needs it to.
pub data Settings {
  rain: F32 = 0.3,
  teams: Teams = 3,
  boats: Boats = 2,
  spacing: F32 = 1.7,
  tide: F32? = none,
}

pub type Stage = hauling | launching | crossing | landing | climbing | home

// Whether the house is the oxen's to move, on either shore.
pub fn Stage.is_for_oxen(self) -> Bool { self is :hauling | :climbing }

pub fn Stage.is_for_boats(self) -> Bool { self is :launching | :crossing }

// The tide runs hundreds of times too fast. So the flood waits for anyone who's wading this deep,
// and the ebb for a boat in water this shallow.
const deepest_wading: F32 = 0.9
const shallowest_boating: F32 = 0.6

const heave_ticks = 8 * motion.ticks_per_second

// Where the slope and the grip are close they take turns, so the rope is kept 1.5 s longer.
const rope_ticks = 3 * motion.ticks_per_second / 2

// `wetness` follows the rain slowly. Three countdowns are in ticks: `heave_left` of a shout,
// `rope_left` of keeping the stern rope, and `slope_hushed` of keeping the slope's caption away.
pub type Minga {
  pub readonly seed: u16,
  pub readonly land: Coast,
  pub readonly sea: Sea = Sea {},
  pub readonly settings: Settings,
  pub readonly wetness: F32,
  pub readonly stage: Stage = :hauling,
  pub readonly house: House,
  pub readonly logs: List<Roller>,
  pub readonly near: Party,
  pub readonly far: Party,
  pub readonly fleet: List<Boat> = boats.moored(),
  pub readonly order: Order = :pull(0),
  pub readonly stall: Stall = Stall(),
  pub readonly seconds_home: F32 = 0,
  pub readonly slope_hushed: Int = 0,
  recent_efforts: List<Effort> = [],
  heave_left: Int = 0,
  rope_left: Int = 0,
  ticks: Int = 0,
}
  // A house that's going 2 cm a second, in either direction, isn't stalled.
  claim @stall.ticks == 0 or -20 < @house.motion.millimeters_per_second() < 20
  // A failed attempt is only kept for a house that's the oxen's to move, and has stalled for 2 s.
  claim @stall.failed_attempt is none or (@stall.ticks > 120 and @stage is :hauling | :climbing)
  // No shout runs in a halt.
  claim if @order == :halt { @heave_left == 0 }

pub fn Minga.new(seed: u16, settings: Settings) -> Minga {
  land = Coast(seed)
  var load = House(land)
  var logs = rollers.laid_out(load, settings.spacing)

  var near = Party(land, :near, load, settings.teams)

  // Before anyone sees it, the house settles and the porters bring the first logs forward.
  for _ in 0..480 {
    load.tick(land, Sea {}, settings.rain, rollers.under_house(logs), false, Help {})
    rollers.tick(edit logs, load, land, false)
    porters.work(edit near.crew, edit logs, load, land, settings.spacing)
  }

  far = Party(land, :far, load, 0)
  Minga { seed, land, settings, wetness: settings.rain, house: load, logs, near, far }
}

// From 0 at the old site to 1 at the new one.
pub fn Minga.progress(self) -> F32 {
  saturate((@house.x() - coast.old_site) / (coast.new_site - coast.old_site))
}

pub fn Minga.call_heave(edit self) {
  if not @is_halted() { @heave_left = heave_ticks }
}

pub fn Minga.tick(edit self, settings: Settings) {
  // No stage, setting or shout moves the house by any other means.
  claim any pace: Pace {
    house.is_hauled(old @house, @house, Help { ..@help(), pace })
  }

  // The slope and the current are those of the coast and the sea that the viewer is shown.
  claim every contact in @house.contacts { house.has_grade_of(contact, @land) }
  claim if @house.footing is some(footing) { house.has_flow_of(footing, @sea) }

  // Nothing rolls from the handover on the near beach until the far shore's porters can reach it.
  claim if @stage is :launching | :crossing | :landing
      or (@stage == :climbing and not @far.can_reach(old @house)) {
    every contact in @house.contacts { contact.surface.friction == haul.dragging }
  }

  // Nobody pulls who wasn't asked to.
  claim @help().teams <= settings.teams and @help().boats <= settings.boats
  claim if @help().neighbours > 0 { @heave_left > 0 }

  // On the way, two or more grown-ups have the stern rope whenever the slope beats the grip.
  claim if @stage != :home and @house.footing is some(footing) and footing.slope > footing.grip {
    @rope_holders() >= 2
  }

  // Whatever makes the slope's caption go, it's hushed for the next 180 ticks, which are 3 s.
  claim if story.tells_of_slope(old self) and not story.tells_of_slope(self) {
    @slope_hushed == 180
  } else {
    @slope_hushed == max(old @slope_hushed - 1, 0)
  }

  // Oxen that are halted or standing easy give no pull, and nobody else does for them.
  claim if @order is :halt | :stand_easy(_) { @house.forces.pull == 0 }

  // Each team's breath follows its effort, and none pulls without any.
  claim teams.has_breathed(old @near.herd, @near.herd, @effort())
  claim teams.has_breathed(old @far.herd, @far.herd, @effort())
  claim if is_any_spent(old self, self) { @house.forces.pull == 0 }

  // A halt begins just when a team on the ropes is spent, and lasts while one that's set is short.
  claim (@order == :halt)
    == (is_any_spent(old self, self) or (old @order == :halt and is_any_short(old self, self)))

  // A rest doesn't count toward a stall, and doesn't end one unless the house moves.
  claim if @is_resting() {
    @stall.ticks == (if @house.is_still() { old @stall.ticks } else { 0 })
  }

  // Teams that begin to stand easy at a stalled house are known to be too few. That attempt is
  // kept until the house moves, is no longer theirs to move, or they fail again.
  claim if @house.is_still() and @stage is :hauling | :climbing {
    if old @order is :pull(_) and @order is :stand_easy(_) and @stall.ticks > 120 {
      stall.teams_too_few(self) == @help().teams
    } else {
      identical(@stall.failed_attempt, old @stall.failed_attempt)
    }
  }

  (told_of_slope, were_resting) = (story.tells_of_slope(self), @is_resting())

  // A stall is only known once the house has had its chance to move, so it's set aside until then.
  stall_so_far = replace(edit @stall, Stall())

  // The weather and the tide decide who has the house.
  @settings = settings
  @pass_time()
  @move_tide()
  @move_stage()

  // They take hold of it, and the drovers decide whether the oxen pull.
  were_hitched = @teams_hitched()
  @move_helpers()
  @give_order(were_hitched)
  prove (@order == :halt)
    == (is_any_spent(old self, self) or (old @order == :halt and is_any_short(old self, self)))

  // The pace is set before the house bobs. The neighbours go by its footing afterward, so it's
  // never left unheld for an instant.
  pace = @pace()
  @house.find_footing(@land, @sea, @wetness, rollers.under_house(@logs), @are_logs_lashed())
  @tend_stern_rope()
  @move_crowds()
  @move_house(pace)

  // What came of it.
  @breathe()
  @stall = stall_so_far.after_tick(self, pace, were_resting)
  @slope_hushed = story.slope_hush_after_tick(self, told_of_slope)
  prove house.is_hauled(old @house, @house, Help { ..@help(), pace })
}

fn Minga.pass_time(edit self) {
  @ticks += 1
  @heave_left = max(@heave_left - 1, 0)
  @wetness = mix(@wetness, @settings.rain, tick_seconds / 4)
}

fn Minga.move_house(edit self, pace: Pace) {
  proved require @stall.ticks == 0

  are_lashed = @are_logs_lashed()
  @house.move_along(Help { ..@help(), pace })
  rollers.tick(edit @logs, @house, @land, are_lashed)
}

// ## The tide

fn Minga.is_on_the_flat(self) -> Bool { @house.x() > coast.launching_place - 2 }

fn Minga.tide_goal(self) -> F32 {
  if @settings.tide is some(level) { return level }

  match @stage {
    :launching if @is_on_the_flat() => high_water
    :crossing | :home => high_water
    else => low_water
  }
}

pub fn Minga.is_tide_turning(self) -> Bool { (@tide_goal() - @sea.level).abs() > 0.05 }
pub fn Minga.is_tide_falling(self) -> Bool { @is_tide_turning() and @tide_goal() < @sea.level }

// Where the sea will be once any ebb is over.
pub fn Minga.level_after_ebb(self) -> F32 { min(@sea.level, @tide_goal()) }

fn Minga.move_tide(edit self) {
  claim identical(self, Minga {
    ..old self,
    sea: @sea,
    near: Party { ..old @near, reach: @near.reach },
    far: Party { ..old @far, reach: @far.reach },
  })

  goal = @tide_goal()
  lowest_feet = (@near.walkers() + @far.walkers()).map(feet => @land.height(feet.x)).min() else goal
  highest_bed = @fleet.map(boat => @land.height(boat.x)).max() else goal
  ceiling = max(lowest_feet + deepest_wading, @sea.level)
  floor = min(highest_bed + shallowest_boating, @sea.level)
  @sea.time = F32(@ticks) * tick_seconds

  // It lingers while the weight is changing hands.
  seconds = if 0 < @house.water_share() < 1 { tick_seconds / 2 } else { tick_seconds }
  @sea.step(seconds, goal.clamp(floor, ceiling), @settings.rain)

  // People and oxen look ahead to where the water is going to be.
  @near.reach = Reach(@land, :near, max(goal, @sea.level))
  @far.reach = Reach(@land, :far, max(goal, @sea.level))
}

// ## Who has the ropes

fn Minga.move_stage(edit self) {
  proved require @stall.failed_attempt is none
  claim identical(self, Minga { ..old self, stage: @stage, seconds_home: @seconds_home })

  @stage = @next_stage()
  if @stage == :home { @seconds_home += tick_seconds }
}

fn Minga.next_stage(self) -> Stage {
  (x, afloat) = (@house.x(), @house.water_share())
  way_left = teams.way_left(@house, @near.reach)
  match @stage {
    :hauling if way_left <= 0 and not @is_following_ebb() => :launching
    :launching if afloat == 1 or x > coast.mid_channel => :crossing
    :launching if way_left > teams.handover_leeway and not @is_on_the_flat() => :hauling
    :crossing if x < coast.mid_channel => if afloat < 0.7 { :launching } else { :crossing }
    :crossing if x >= coast.landing_place or afloat < 0.7 => :landing
    :crossing if not Fairway(@land, @sea.level).has_room_ahead_of(@house) => :landing
    :landing if @far.can_reach(@house) or not @is_tide_turning() => :climbing
    :climbing if x >= coast.new_site => :home
    else => @stage
  }
}

// Oxen that catch up with a falling tide go down behind it. If they let go, they'd only be called
// back a moment later. Even its last centimeters uncover a good deal of beach.
fn Minga.is_following_ebb(self) -> Bool {
  @stage == :hauling and @sea.level > @tide_goal() + 0.002 and @house.x() < coast.launching_place
}

pub fn Minga.are_logs_lashed(self) -> Bool {
  match @stage {
    :hauling | :home => false
    :climbing => not @far.can_reach(@house)
    else => true
  }
}

// The stage in which one shore's party has the ropes.
fn stage_on(shore: coast.Shore) -> Stage {
  if shore == :near { :hauling } else { :climbing }
}

fn Minga.teams_wanted(self, shore: coast.Shore) -> Teams {
  if @stage == stage_on(shore) { @settings.teams } else { 0 }
}

// What one shore's porters and neighbours are about. They work only while the logs can roll.
type Duty = working | feasting | waiting

fn Minga.duty_on(self, shore: coast.Shore) -> Duty {
  if @stage == stage_on(shore) and not @are_logs_lashed() { return :working }
  if @stage == :home and shore == :far { :feasting } else { :waiting }
}

// Where those who have nothing to do would like to stand.
fn nearby(load: House, reach: Reach) -> F32 { load.x() - 7 * reach.seaward() }

fn Minga.move_helpers(edit self) {
  claim identical(self, Minga { ..old self, near: @near, far: @far, logs: @logs, fleet: @fleet })
  claim teams.hitched(@near.herd) <= @settings.teams and teams.hitched(@far.herd) <= @settings.teams
  claim boats.towing(@fleet) <= @settings.boats
  claim teams.have_same_breath(old @near.herd, @near.herd)
    and teams.have_same_breath(old @far.herd, @far.herd)

  for shore in coast.Shore.all {
    (teams_wanted, duty) = (@teams_wanted(shore), @duty_on(shore))
    edit party = if shore == :near { @near } else { @far }
    teams.tick(edit party.herd, @house, party.reach, teams_wanted)
    match duty {
      :working => porters.work(edit party.crew, edit @logs, @house, @land, @settings.spacing)
      :feasting => porters.rest(edit party.crew, edit @logs, party.reach, coast.new_site - 1)
      :waiting =>
        porters.rest(edit party.crew, edit @logs, party.reach, nearby(@house, party.reach))
    }
  }

  wanted = if @stage.is_for_boats() { @settings.boats } else { 0 }
  boats.tick(edit @fleet, @house, Fairway(@land, @level_after_ebb()), wanted)
}

// The rope is wanted in this tick if the house would run away, and for `rope_ticks` after it.
fn Minga.tend_stern_rope(edit self) {
  @rope_left = if @house.would_run_away() { 1 + rope_ticks } else { max(@rope_left - 1, 0) }
}

fn Minga.move_crowds(edit self) {
  claim identical(self, Minga {
    ..old self,
    near: Party { ..old @near, folk: @near.folk },
    far: Party { ..old @far, folk: @far.folk },
  })

  claim crowd.heaving(@near.folk) + crowd.heaving(@far.folk) == 0 or @heave_left > 0
  claim if @rope_left > 0 and @stage != :home and not old @are_logs_lashed() {
    @rope_holders() >= 2
  }

  for shore in coast.Shore.all {
    duty = @duty_on(shore)
    edit party = if shore == :near { @near } else { @far }
    match duty {
      :working =>
        crowd.follow(edit party.folk, @house, party.reach, @heave_left > 0, @rope_left > 0)
      :feasting => crowd.dine(edit party.folk, @sea.time)
      :waiting => crowd.watch(edit party.folk, party.reach, nearby(@house, party.reach))
    }
  }
}

pub fn Minga.help(self) -> Help {
  // Only those who have hold of the house count.
  claim result.teams <= (@near.herd + @far.herd).count(team => team.is_hitched)
  claim result.boats == @fleet.count(boat => boat.is_towing)
  claim result.neighbours == (@near.folk + @far.folk).count(one => one.doing == :heaving)

  Help {
    teams: @teams_hitched(),
    boats: boats.towing(@fleet),
    neighbours: crowd.heaving(@near.folk) + crowd.heaving(@far.folk),
    pace: @pace(),
  }
}

pub fn Minga.teams_hitched(self) -> Teams {
  max(teams.hitched(@near.herd), teams.hitched(@far.herd))
}

pub fn Minga.rope_holders(self) -> Int { crowd.holding(@near.folk) + crowd.holding(@far.folk) }

// ## The oxen's breath

// That of every team on the ropes.
pub fn Minga.effort(self) -> Effort {
  // It's the pull over the strength of all who pull or push, in hundredths of a percent.
  claim if @help().teams == 0 or @house.forces.pull == 0 {
    result == 0
  } else {
    result == @house.forces.pull * 10_000 / @help().strength()
  }

  help = @help()
  if help.teams == 0 { 0 } else { breath.effort(@house.forces.pull, help.strength()) }
}

// The effort over the last second, or for as much of it as there have been teams on the ropes.
pub fn Minga.average_effort(self) -> Effort {
  if @recent_efforts.is_empty() { 0 } else { @recent_efforts.sum() / @recent_efforts.size }
}

// Among the teams on the ropes, if there are any.
pub fn Minga.lowest_breath(self) -> Breath? {
  (@near.herd + @far.herd).filter(team => team.is_hitched).map(team => team.breath).min()
}

fn Minga.breathe(edit self) {
  claim identical(self, Minga {
    ..old self,
    near: Party { ..old @near, herd: @near.herd },
    far: Party { ..old @far, herd: @far.herd },
    recent_efforts: @recent_efforts,
  })

  claim @help() == old @help()
  claim teams.has_breathed(old @near.herd, @near.herd, @effort())
  claim teams.has_breathed(old @far.herd, @far.herd, @effort())
  claim teams.are_hitched_alike(old @near.herd, @near.herd)
    and teams.are_hitched_alike(old @far.herd, @far.herd)

  (effort, is_halted) = (@effort(), @is_halted())
  teams.breathe(edit @near.herd, effort, is_halted)
  teams.breathe(edit @far.herd, effort, is_halted)
  if @teams_hitched() == 0 { @recent_efforts.clear() } else { @recent_efforts.push(effort) }
  if @recent_efforts.size > motion.ticks_per_second { _ = @recent_efforts.remove(0) }
}

pub fn Minga.is_halted(self) -> Bool { @order == :halt }
pub fn Minga.is_resting(self) -> Bool { @order is not :pull(_) }

fn Minga.give_order(edit self, were_hitched: Teams) {
  claim identical(self, Minga { ..old self, order: @order, heave_left: @heave_left })
  claim (@order == :halt)
    == (is_any_spent(self, self) or (old @order == :halt and is_any_short(self, self)))

  @order = drovers.next(@order, Signs {
    is_any_hitched: @teams_hitched() > 0,
    is_any_newly_hitched: @teams_hitched() > were_hitched,
    is_any_spent: teams.is_any_spent(@near.herd) or teams.is_any_spent(@far.herd),
    are_rested: teams.are_rested(@near.herd, @teams_wanted(:near))
      and teams.are_rested(@far.herd, @teams_wanted(:far)),
    have_strained: @house.forces.pull > 0 and @house.is_still(),
    is_shout_running: @heave_left > 0,
  })

  if @order == :halt { @heave_left = 0 }
}

// Whether a team that has the ropes in this tick began it with no breath.
spec fn is_any_spent(before: Minga, after: Minga) -> Bool {
  teams.was_any_spent(before.near.herd, after.near.herd)
    or teams.was_any_spent(before.far.herd, after.far.herd)
}

// Whether a team that's set to haul in this tick began it with less than its full breath.
spec fn is_any_short(before: Minga, after: Minga) -> Bool {
  (after.stage == :hauling and teams.is_any_short(before.near.herd, after.settings.teams))
    or (after.stage == :climbing and teams.is_any_short(before.far.herd, after.settings.teams))
}

// ## The pace

fn Minga.pace(self) -> Pace {
  if @is_resting() { return 0 }

  meters_per_second: F32 = match @stage {
    :hauling | :climbing => @walking_pace()
    // The boats start just before it lifts off, or the flood would nudge it back up the beach.
    :launching => if @is_tide_turning() and @house.water_share() < 0.95 { 0 } else { 0.6 }
    :crossing =>
      min(0.7 + F32(@settings.boats) * 0.4, 0.4 + (coast.landing_place - @house.x()) * 0.2)
    :landing | :home => 0
  }

  (meters_per_second * 1000).to_int_clamped(0, 2000)
}

// The drovers slow down, and then stop, if the next log is late or the ebb hasn't made room yet.
fn Minga.walking_pace(self) -> F32 {
  stride = 0.5 + F32(@settings.teams) * 0.08 + (if @heave_left > 0 { 0.2 } else { 0 })
  if @are_logs_lashed() { return stride }

  var slack = @settings.spacing + 0.3 - rollers.overhang(@logs, @house)
  if @is_following_ebb() { slack = min(slack, teams.way_to_water(@house, @near.reach)) }
  if slack < 0.05 { 0 } else { stride * saturate(slack / 0.3) }
}
