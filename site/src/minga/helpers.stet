// Sends the oxen, porters, boats and neighbours to work, and counts those who have hold.
part of minga

// ## Who has hold

pub fn Minga.help(self) -> Help {
  // Only those who have hold of the house count.
  claim result.teams <= (@near.herd + @far.herd).count(team => team.is_hitched)
  claim result.boats == @fleet.count(boat => boat.is_towing)
  claim result.neighbours == (@near.folk + @far.folk).count(one => one.doing == :heaving)

  @help_at(@pace())
}

fn Minga.help_at(self, pace: Pace) -> Help {
  Help {
    teams: @teams_hitched(),
    boats: boats.towing(@fleet),
    neighbours: crowd.heaving(@near.folk) + crowd.heaving(@far.folk),
    pace,
  }
}

pub fn Minga.teams_hitched(self) -> Teams {
  max(teams.hitched(@near.herd), teams.hitched(@far.herd))
}

pub fn Minga.rope_holders(self) -> Int { crowd.holding(@near.folk) + crowd.holding(@far.folk) }

// ## The oxen, the porters and the boats

// What one shore's porters and neighbours are about. They work only while the logs can roll.
type Duty = working | feasting | waiting

fn Minga.duty_on(self, shore: coast.Shore) -> Duty {
  if @stage == stage_on(shore) and not @are_logs_lashed() { return :working }
  if @stage == :home and shore == :far { :feasting } else { :waiting }
}

fn Minga.teams_wanted(self, shore: coast.Shore) -> Teams {
  if @stage == stage_on(shore) { @settings.teams } else { 0 }
}

// Where those who have nothing to do would like to stand.
fn nearby(load: House, reach: Reach) -> F32 { load.x() - 7 * reach.seaward() }

fn Minga.move_helpers(edit self) {
  claim identical(self, Minga { ..old self, near: @near, far: @far, logs: @logs, fleet: @fleet })
  claim teams.hitched(@near.herd) <= @settings.teams and teams.hitched(@far.herd) <= @settings.teams
  claim boats.towing(@fleet) <= @settings.boats
  claim teams.have_same_breath(old @near.herd, @near.herd)
    and teams.have_same_breath(old @far.herd, @far.herd)

  for shore in coast.Shore.all {
    (teams_wanted, duty) = (@teams_wanted(shore), @duty_on(shore))
    edit party = if shore == :near { @near } else { @far }
    teams.tick(edit party.herd, @house, party.reach, teams_wanted)
    match duty {
      :working => porters.work(edit party.crew, edit @logs, @house, @land, @settings.spacing)
      :feasting => porters.rest(edit party.crew, edit @logs, party.reach, coast.new_site - 1)
      :waiting =>
        porters.rest(edit party.crew, edit @logs, party.reach, nearby(@house, party.reach))
    }
  }

  wanted = if @stage.is_for_boats() { @settings.boats } else { 0 }
  boats.tick(edit @fleet, @house, Fairway(@land, @level_after_ebb()), wanted)
}

// ## The neighbours

const heave_ticks = 8 * motion.ticks_per_second

pub fn Minga.call_heave(edit self) {
  if not @is_halted() { @heave_left = heave_ticks }
}

// Where the slope and the grip are close they take turns, so the rope is kept 1.5 s longer.
const rope_ticks = 3 * motion.ticks_per_second / 2

// The rope is wanted in this tick if the house would run away, and for `rope_ticks` after it.
fn Minga.tend_stern_rope(edit self) {
  @rope_left = if @house.would_run_away() { 1 + rope_ticks } else { max(@rope_left - 1, 0) }
}

fn Minga.move_crowds(edit self) {
  claim identical(self, Minga {
    ..old self,
    near: Party { ..old @near, folk: @near.folk },
    far: Party { ..old @far, folk: @far.folk },
  })

  claim crowd.heaving(@near.folk) + crowd.heaving(@far.folk) == 0 or @heave_left > 0
  claim if @rope_left > 0 and @stage != :home and not old @are_logs_lashed() {
    @rope_holders() >= 2
  }

  for shore in coast.Shore.all {
    duty = @duty_on(shore)
    edit party = if shore == :near { @near } else { @far }
    match duty {
      :working =>
        crowd.follow(edit party.folk, @house, party.reach, @heave_left > 0, @rope_left > 0)
      :feasting => crowd.dine(edit party.folk, @sea.time)
      :waiting => crowd.watch(edit party.folk, party.reach, nearby(@house, party.reach))
    }
  }
}
