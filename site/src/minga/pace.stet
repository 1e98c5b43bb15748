// How fast the helpers try to take the house.
part of minga

fn Minga.pace(self) -> Pace {
  if @is_resting() { return 0 }

  meters_per_second: F32 = match @stage {
    :hauling | :climbing => @walking_pace()
    // The boats start just before it lifts off, or the flood would nudge it back up the beach.
    :launching => if @is_tide_turning() and @house.water_share() < 0.95 { 0 } else { 0.6 }
    :crossing =>
      min(0.7 + F32(@settings.boats) * 0.4, 0.4 + (coast.landing_place - @house.x()) * 0.2)
    :landing | :home => 0
  }

  (meters_per_second * 1000).to_int_clamped(0, 2000)
}

// The drovers slow down, and then stop, if the next log is late or the ebb hasn't made room yet.
fn Minga.walking_pace(self) -> F32 {
  stride = 0.5 + F32(@settings.teams) * 0.08 + (if @heave_left > 0 { 0.2 } else { 0 })
  if @are_logs_lashed() { return stride }

  var slack = @settings.spacing + 0.3 - rollers.overhang(@logs, @house)
  if @is_following_ebb() { slack = min(slack, teams.way_to_water(@house, @near.reach)) }
  if slack < 0.05 { 0 } else { stride * saturate(slack / 0.3) }
}
