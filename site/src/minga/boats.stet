// The launches that tow the house across the channel.
import shading { clamp, mix, sign }
import ../land/coast { Coast }
import ../rules/haul { Boats, most_boats }
import ./house { House, tick_seconds }
import ./walker { toward }

const top_speed: F32 = 3.2
const towline: F32 = 6.5
const apart: F32 = 5.6

// If the middle of a boat were any nearer to the bow, its line would lead backward.
const shortest_tow: F32 = 1.5

// At the end of the fairway each boat stops this far short of the last, so that none is hidden.
const stagger: F32 = 2.2

// `facing` is as for a Walker.
pub data Boat { x: F32, facing: F32 = -1, speed: F32 = 0, is_towing: Bool = false }

// The stretch of the channel in which the middle of a boat can be, with water under all its keel.
pub data Fairway { from: F32, to: F32 }

pub fn Fairway.new(land: Coast, level: F32) -> Fairway {
  Fairway { from: land.contour(:near, level - 0.9) + 2, to: land.contour(:far, level - 0.9) - 2 }
}

pub fn Fairway.has_room_ahead_of(self, load: House) -> Bool { load.bow() + towline - 2 < @to }

fn mooring(number: Int) -> F32 { 119 + F32(number) * apart }

pub fn moored() -> List<Boat> {
  List.filled_by(most_boats, number => Boat { x: mooring(number) })
}

pub fn tick(edit fleet: [Boat], load: House, fairway: Fairway, wanted: Boats) {
  claim fleet.count(boat => boat.is_towing) <= wanted

  for number, edit boat in fleet {
    is_wanted = number < wanted
    berth = if is_wanted { load.bow() + towline + F32(number) * apart } else { mooring(number) }
    goal = clamp(berth, fairway.from + F32(number) * apart, fairway.to - F32(number) * stagger)
    boat.speed = mix(boat.speed, clamp((goal - boat.x) * 1.2, -top_speed, top_speed), 0.06)
    boat.x += boat.speed * tick_seconds
    is_there = (goal - boat.x).abs() < 2
    boat.facing = toward(boat.facing, if is_there { 1 } else { sign(goal - boat.x) }, 1.6)
    is_ahead = boat.x > load.bow() + shortest_tow
    boat.is_towing = is_wanted and is_there and boat.facing == 1 and is_ahead
  }
}

pub fn towing(fleet: [Boat]) -> Boats { Boats(fleet.count(boat => boat.is_towing)) }
