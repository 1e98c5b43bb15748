// The stages of a move, which say who has the ropes and whether the logs can roll.
part of minga

pub type Stage = hauling | launching | crossing | landing | climbing | home

// Whether the house is the oxen's to move, on either shore.
pub fn Stage.is_for_oxen(self) -> Bool { self is :hauling | :climbing }

pub fn Stage.is_for_boats(self) -> Bool { self is :launching | :crossing }

// The stage in which one shore's party has the ropes.
fn stage_on(shore: coast.Shore) -> Stage {
  if shore == :near { :hauling } else { :climbing }
}

fn Minga.move_stage(edit self) {
  proved require @stall.failed_attempt is none
  claim identical(self, Minga { ..old self, stage: @stage, seconds_home: @seconds_home })

  @stage = @next_stage()
  if @stage == :home { @seconds_home += tick_seconds }
}

fn Minga.next_stage(self) -> Stage {
  (x, afloat) = (@house.x(), @house.water_share())
  way_left = teams.way_left(@house, @near.reach)
  match @stage {
    :hauling if way_left <= 0 and not @is_following_ebb() => :launching
    :launching if afloat == 1 or x > coast.mid_channel => :crossing
    :launching if way_left > teams.handover_leeway and not @is_on_the_flat() => :hauling
    :crossing if x < coast.mid_channel => if afloat < 0.7 { :launching } else { :crossing }
    :crossing if x >= coast.landing_place or afloat < 0.7 => :landing
    :crossing if not Fairway(@land, @sea.level).has_room_ahead_of(@house) => :landing
    :landing if @far.can_reach(@house) or not @is_tide_turning() => :climbing
    :climbing if x >= coast.new_site => :home
    else => @stage
  }
}

fn Minga.is_on_the_flat(self) -> Bool { @house.x() > coast.launching_place - 2 }

// Oxen that catch up with a falling tide go down behind it. If they let go, they'd only be called
// back a moment later. Even its last centimeters uncover a good deal of beach.
fn Minga.is_following_ebb(self) -> Bool {
  @stage == :hauling and @sea.level > @tide_goal() + 0.002 and @house.x() < coast.launching_place
}

pub fn Minga.are_logs_lashed(self) -> Bool {
  match @stage {
    :hauling | :home => false
    :climbing => not @far.can_reach(@house)
    else => true
  }
}
