// The oxen's effort and breath, and the rests that the drovers give them.
part of minga

// ## Effort and breath

// That of every team on the ropes.
pub fn Minga.effort(self) -> Effort {
  // It's the pull over the strength of all who pull or push, in hundredths of a percent.
  claim if @help().teams == 0 or @house.forces.pull == 0 {
    result == 0
  } else {
    result == @house.forces.pull * 10_000 / @help().strength()
  }

  help = @help_at(0)  // Their pace makes no difference to their strength.
  if help.teams == 0 { 0 } else { breath.effort(@house.forces.pull, help.strength()) }
}

// The effort over the last second, or for as much of it as there have been teams on the ropes.
pub fn Minga.average_effort(self) -> Effort {
  if @recent_efforts.is_empty() { 0 } else { @recent_efforts.sum() / @recent_efforts.size }
}

// Among the teams on the ropes, if there are any.
pub fn Minga.lowest_breath(self) -> Breath? {
  (@near.herd + @far.herd).filter(team => team.is_hitched).map(team => team.breath).min()
}

fn Minga.breathe(edit self) {
  claim identical(self, Minga {
    ..old self,
    near: Party { ..old @near, herd: @near.herd },
    far: Party { ..old @far, herd: @far.herd },
    recent_efforts: @recent_efforts,
  })

  claim @help() == old @help()
  claim teams.has_breathed(old @near.herd, @near.herd, @effort())
  claim teams.has_breathed(old @far.herd, @far.herd, @effort())
  claim teams.are_hitched_alike(old @near.herd, @near.herd)
    and teams.are_hitched_alike(old @far.herd, @far.herd)

  (effort, is_halted) = (@effort(), @is_halted())
  teams.breathe(edit @near.herd, effort, is_halted)
  teams.breathe(edit @far.herd, effort, is_halted)
  if @teams_hitched() == 0 { @recent_efforts.clear() } else { @recent_efforts.push(effort) }
  if @recent_efforts.size > motion.ticks_per_second { _ = @recent_efforts.remove(0) }
}

// ## Rests

pub fn Minga.is_halted(self) -> Bool { @order == :halt }
pub fn Minga.is_resting(self) -> Bool { @order is not :pull(_) }

fn Minga.give_order(edit self, were_hitched: Teams) {
  claim identical(self, Minga { ..old self, order: @order, heave_left: @heave_left })
  claim (@order == :halt)
    == (is_any_spent(self, self) or (old @order == :halt and is_any_short(self, self)))

  @order = drovers.next(@order, Signs {
    is_any_hitched: @teams_hitched() > 0,
    is_any_newly_hitched: @teams_hitched() > were_hitched,
    is_any_spent: teams.is_any_spent(@near.herd) or teams.is_any_spent(@far.herd),
    are_rested: teams.are_rested(@near.herd, @teams_wanted(:near))
      and teams.are_rested(@far.herd, @teams_wanted(:far)),
    have_strained: @house.forces.pull > 0 and @house.is_still(),
    is_shout_running: @heave_left > 0,
  })

  if @order == :halt { @heave_left = 0 }
}

// Whether a team that has the ropes in this tick began it with no breath.
spec fn is_any_spent(before: Minga, after: Minga) -> Bool {
  teams.was_any_spent(before.near.herd, after.near.herd)
    or teams.was_any_spent(before.far.herd, after.far.herd)
}

// Whether a team that's set to haul in this tick began it with less than its full breath.
spec fn is_any_short(before: Minga, after: Minga) -> Bool {
  (after.stage == :hauling and teams.is_any_short(before.near.herd, after.settings.teams))
    or (after.stage == :climbing and teams.is_any_short(before.far.herd, after.settings.teams))
}
