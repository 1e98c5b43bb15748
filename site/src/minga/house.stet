// The house as a stiff body on two long skids. It rises, falls and tilts on whatever holds it up,
// and the rules move it along.
import shading { Vec2, clamp, direction, mix, smoothstep, vec2 }
import ../land/coast { Coast }
import ../land/sea { Sea }
import ../rules/bearing { Bearing, Kilograms, Push, house_kg }
import ../rules/haul { Footing, Help, Surface }
import ../rules/motion { Forces, Motion }

pub const tick_seconds: F32 = 1 / F32(motion.ticks_per_second)

pub const half_length: F32 = 4.3
pub const log_radius: F32 = 0.28

// How far the skids are under water when the barrels between them float the whole house.
pub const draft: F32 = 0.85

const mass = F32(house_kg)
pub const weight: F32 = mass * 10
const turning_mass: F32 = mass * 9

// The skids feel the ground and the water at this many points.
const skid_points = 9

pub type Support = log | bare_skids

// A place where the house presses on the ground.
pub data Contact { x: F32, through: Support, sinking: F32, push: F32, surface: Surface }

pub data LogLoad { x: F32, kg: Kilograms }

// `height` is that of the middle of the skids' underside. `lift` is the water's push, and
// `bearing.on_ground` has the load at each of the `contacts`.
pub type House {
  pub readonly motion: Motion = Motion(),
  pub readonly height: F32,
  pub readonly tilt: F32 = 0,
  rising: F32 = 0,
  turning: F32 = 0,
  pub readonly contacts: List<Contact> = [],
  pub readonly lift: F32 = 0,
  pub readonly bearing: Bearing? = none,
  pub readonly footing: Footing? = none,
  pub readonly forces: Forces = Forces {},
}

pub fn House.new(land: Coast) -> House {
  House { height: land.height(coast.old_site) + log_radius * 1.6 }
}

pub fn House.x(self) -> F32 { coast.old_site + @motion.meters() }
pub fn House.bow(self) -> F32 { @x() + half_length }
pub fn House.stern(self) -> F32 { @x() - half_length }
pub fn House.speed(self) -> F32 { @motion.meters_per_second() }
pub fn House.water_share(self) -> F32 { @bearing?.water_share() else 0 }

// The logs that bear weight, from stern to bow.
pub fn House.log_loads(self) -> List<LogLoad> {
  // Each is there once, at its own place and with its own share, and nothing else is.
  claim if @bearing is some(shares) {
    is_permutation(result, loads_on_logs(@contacts, shares, @contacts.size))
  } else {
    result.is_empty()
  }

  claim every i in 1..result.size { not (result[i].x < result[i - 1].x) }

  // No log is shown that bears nothing, and together they never bear more than the ground does.
  claim every load in result { load.kg > 0 }
  claim result.sum(load => Int(load.kg)) <= (@bearing?.ground_kg() else 0)

  shares = @bearing else return []
  var loads = List<LogLoad>()
  for number, contact in @contacts {
    invariant identical(loads, loads_on_logs(@contacts, shares, number))
    invariant loads.sum(load => Int(load.kg)) <= shares.on_ground[..number].sum()

    kg = shares.on_ground[number]
    if contact.through == :log and kg > 0 { loads.push(LogLoad { x: contact.x, kg }) }
  }

  loads.sorted_by(load => load.x)
}

// Of the first `count` contacts, those that are through a log and have a share of the weight.
spec fn loads_on_logs(contacts: [Contact], shares: Bearing, count: Size) -> List<LogLoad> {
  require count <= contacts.size and count <= shares.on_ground.size
  claim result.size <= count

  range_list(0, count)
    .filter(i => contacts[i].through == :log and shares.on_ground[i] > 0)
    .map(i => LogLoad { x: contacts[i].x, kg: shares.on_ground[i] })
}

// What the ground bears where no log is between it and the house.
pub fn House.skid_load(self) -> Kilograms {
  shares = @bearing else return 0
  shares.ground_kg() - @log_loads().sum(load => Int(load.kg))
}

// Where a part of the house is, given its place from the middle of the skids.
pub fn House.point(self, part: Vec2) -> Vec2 { vec2(@x(), @height) + part.rotate(direction(@tilt)) }

// The skids turn up at their ends, so that they take each new log gently.
pub fn upturn(offset: F32) -> F32 { max(offset.abs() - half_length + 0.8, 0).powi(2) * 0.4 }

pub fn House.underside(self, x: F32) -> F32 { @height + (x - @x()) * @tilt + upturn(x - @x()) }

// Whether the slope would take the house on by itself, if nobody held it back.
pub fn House.would_run_away(self) -> Bool {
  @footing is some(footing) and footing.slope > footing.grip
}

// Whether it's going less than 2 cm a second, which can't be seen.
pub fn House.is_still(self) -> Bool { @motion.millimeters_per_second().abs() < 20 }

// Where the log is that needs a chock, if the house is standing and the slope would roll it back.
// They choose one toward the stern, away from the porters who wait at the bow.
pub fn House.log_to_chock(self) -> F32? {
  footing = try @footing
  if not @is_still() or -footing.slope <= footing.grip { return none }

  @contacts
    .filter(
      each => each.push > 0 and each.surface.friction < haul.dragging and each.surface.grade > 0
    )
    .map(each => each.x)
    .min_by(x => ((x - @stern() - 1.5).abs() * 100).to_int_clamped(0, 1000))
}

// A whole tick, for when nobody needs to know the footing before they help.
pub fn House.tick(
  edit self,
  land: Coast,
  sea: Sea,
  wetness: F32,
  logs: [F32],
  are_lashed: Bool,
  help: Help,
) {
  claim is_hauled(old self, self, help)

  @find_footing(land, sea, wetness, logs, are_lashed)
  @move_along(help)
}

// The first half of a tick, in which the house rises, falls and tilts. `logs` has the place of each
// log that's under it. Lashed logs can't roll.
pub fn House.find_footing(
  edit self,
  land: Coast,
  sea: Sea,
  wetness: F32,
  logs: [F32],
  are_lashed: Bool,
) {
  claim is_borne(self) and identical(@motion, old @motion)

  // The rules are given the coast's own grade at each contact, and the sea's own current.
  claim every contact in @contacts { has_grade_of(contact, land) }
  claim if @footing is some(footing) { has_flow_of(footing, sea) }

  // The skids are never taken for a log.
  claim every contact in @contacts {
    contact.through == :bare_skids or any x in logs { identical(x, contact.x) }
  }

  // Nothing rolls but a log that isn't lashed.
  claim every contact in @contacts {
    contact.surface.friction == haul.dragging
      or (not are_lashed and any x in logs { identical(x, contact.x) })
  }

  claim if are_lashed { not @would_run_away() }

  var contacts = List<Contact>(), lift: F32 = 0, twist: F32 = 0
  for x in logs {
    if @contact(land, wetness, x, :log, not are_lashed) is some(found) { contacts.push(found) }
  }

  for point in 0..skid_points {
    x = mix(@stern(), @bow(), F32(point) / F32(skid_points - 1))
    if @contact(land, wetness, x, :bare_skids, false) is some(found) { contacts.push(found) }
    buoyancy = @buoyancy(sea, x)
    lift += buoyancy
    twist += buoyancy * (x - @x())
  }

  twist += contacts.sum(contact => contact.push * (contact.x - @x()))
  @rising += (contacts.sum(contact => contact.push) + lift - weight) / mass * tick_seconds
  @turning += twist / turning_mass * tick_seconds
  @height += @rising * tick_seconds
  @tilt += @turning * tick_seconds
  (@contacts, @lift) = (contacts, lift)

  flow = (sea.flow * 1000).to_int_clamped(-800, 800)
  @bearing = Bearing.of(@contacts.map(contact => newtons(contact.push)), newtons(@lift))
  @footing =
    @bearing.map(shares => Footing.of(shares, @contacts.map(contact => contact.surface), flow))
}

// The second half. Nobody can get a purchase on a house that touches nothing, as it might for an
// instant in a bump.
pub fn House.move_along(edit self, help: Help) {
  claim identical(self, House { ..old self, motion: @motion, forces: @forces })
  claim if is_borne(old self) { is_hauled(old self, self, help) }
  claim @forces.pull <= help.strength() and (help.pace > 0 or @forces.pull == 0)

  @forces = if @footing is some(footing) {
    haul.haul(edit @motion, footing, help)
  } else {
    Forces {}
  }
}

// The house's weight is shared between the water and the ground that it touches.
pub spec fn is_borne(load: House) -> Bool {
  shares = Bearing.of(load.contacts.map(contact => newtons(contact.push)), newtons(load.lift))
  if load.bearing != shares { return false }

  // It has no footing only if nothing at all holds it up.
  bearing = shares else return load.footing is none
  footing = load.footing else return false
  footing == Footing.of(bearing, load.contacts.map(contact => contact.surface), footing.flow)
}

// The house has gone just where one tick of the rules takes it, on that footing.
pub spec fn is_hauled(before: House, after: House, help: Help) -> Bool {
  var motion = before.motion
  if after.footing is some(footing) { _ = haul.haul(edit motion, footing, help) }
  is_borne(after) and after.motion == motion
}

pub spec fn has_grade_of(contact: Contact, land: Coast) -> Bool {
  rise = land.height(contact.x + 0.5) - land.height(contact.x - 0.5)
  contact.surface.grade == (rise * 1000).to_int_clamped(-300, 300)
}

pub spec fn has_flow_of(footing: Footing, sea: Sea) -> Bool {
  footing.flow == (sea.flow * 1000).to_int_clamped(-800, 800)
}

fn newtons(push: F32) -> Push { u32(push.to_int_clamped(0, 1_000_000_000)) }

fn House.rising_at(self, x: F32) -> F32 { @rising + (x - @x()) * @turning }

// The ground is a damped spring. The deeper a log sinks in soft ground, the worse it rolls, which
// is why more logs make lighter work.
fn House.contact(
  self,
  land: Coast,
  wetness: F32,
  x: F32,
  through: Support,
  rolls: Bool,
) -> Contact? {
  thickness: F32 = if through == :log { log_radius * 2 } else { 0 }
  sinking = land.height(x) + thickness - @underside(x)
  if sinking <= 0 { return none }

  softness = land.softness(x, wetness)
  stiffness = mix(190_000, 75_000, softness)
  rolling = (35 + softness * sinking * 1700).to_int_clamped(0, haul.dragging)
  Contact {
    x,
    through,
    sinking,
    push: max(stiffness * sinking * (1 - @rising_at(x) * 1.2), 0),
    surface: Surface {
      friction: if rolls { rolling } else { haul.dragging },
      grade: (land.grade(x) * 1000).to_int_clamped(-haul.steepest, haul.steepest),
    },
  }
}

fn House.buoyancy(self, sea: Sea, x: F32) -> F32 {
  depth = sea.surface(x) - @height - (x - @x()) * @tilt
  weight / F32(skid_points) * clamp(depth / draft, 0, 2) * max(1 - @rising_at(x) * 0.3, 0)
}
