// Everyone who has come to help on one shore.
import ../land/coast { Coast, Shore }
import ../land/sea
import ../rules/haul { Teams }
import ./crowd { Neighbour }
import ./house { House }
import ./porters { Pair }
import ./teams { Team }
import ./walker { Reach, Walker }

pub data Party { reach: Reach, herd: List<Team>, crew: List<Pair>, folk: List<Neighbour> }

pub fn Party.new(land: Coast, shore: Shore, load: House, hitched: Teams) -> Party {
  reach = Reach(land, shore, sea.low_water)
  x = if shore == :near { load.stern() } else { coast.new_site }
  Party {
    reach,
    herd: teams.gather(load, reach, hitched),
    crew: porters.gather(x),
    folk: crowd.gather(x),
  }
}

pub fn Party.walkers(self) -> List<Walker> {
  @herd.map(team => team.feet) + @crew.map(pair => pair.feet) + @folk.map(one => one.feet)
}

// Whether they can wade all the way round the house.
pub fn Party.can_reach(self, load: House) -> Bool {
  [load.stern() - 2, load.bow() + 1].all(x => @reach.shallow(x) == x)
}
