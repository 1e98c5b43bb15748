// What each log bears.
import ../rules/figures
import ./journeys { Meddlings, laid_out_for, left_alone_until, look_at_tick, watch_each_tick }
import ./minga { Minga, Settings, Stage }
import ./rollers

fn loads(minga: Minga) -> List<Int> { minga.house.log_loads().map(load => Int(load.kg)) }

fn ground_and_water(minga: Minga) -> (Int, Int) {
  (ground, water) = figures.ground_and_water(minga.house.bearing else panic("it's held up"))
  (ground, water)
}

test "on its old site the house rests on five logs, and the one at the bow bears least" {
  minga = laid_out_for(Settings { teams: 0 }, 10)
  expect loads(minga) == [2311, 2089, 2088, 2080, 1432]
  expect ground_and_water(minga) == (10_000, 0)
}

test "with the logs at their closest, eight share the house" {
  minga = laid_out_for(Settings { teams: 0, spacing: 1 }, 10)
  expect loads(minga) == [1438, 1278, 1237, 1269, 1324, 1357, 1323, 774]
}

test "in the bog, the log that lies ahead of the bow has no load" {
  minga = laid_out_for(Settings { teams: 1 }, 150)
  expect loads(minga) == [791, 2035, 2007, 2407, 2760]
  expect rollers.under_house(minga.logs).count(x => x > minga.house.bow()) == 1
}

test "lashed logs have their loads while the flood lifts the house" {
  minga = laid_out_for(Settings {}, 115)
  expect minga.are_logs_lashed() and loads(minga) == [1745, 2078, 416, 597, 2457]
  expect minga.house.bearing?.on_water == 2707 and ground_and_water(minga) == (7300, 2700)
}

test "afloat, no log has a load" {
  minga = laid_out_for(Settings {}, 150)
  expect loads(minga).is_empty() and ground_and_water(minga) == (0, 10_000)
}

test "in the halt on the far climb, four logs bear the house" {
  minga = laid_out_for(Settings {}, 255)
  expect minga.is_halted() and loads(minga) == [2198, 2699, 2813, 2290]
}

// A slow model, which goes by where the logs lay and not by how the contacts are marked. It sweeps
// from stern to bow, and takes the first contact at each log, since the skids' come after them.
fn loads_at(places: [F32], minga: Minga) -> List<Int> {
  shares = minga.house.bearing else panic("it's held up")
  var left: List<F32> = places, found = List<Int>()
  while left.min() is some(x) {
    left.retain(other => other > x)
    number = minga.house.contacts.find_where(contact => contact.x == x) else continue
    if shares.on_ground[number] > 0 { found.push(shares.on_ground[number]) }
  }

  found
}

fn expect_own_loads(before: Minga, after: Minga) {
  // A log bears where it lay when the tick began, even if it was only let go of in this one.
  var places = List<F32>()
  for number, log in before.logs {
    if log.place == :under or after.logs[number].place == :under { places.push(log.at.x) }
  }

  expect loads(after) == loads_at(places, after)
}

test "what the bare skids bear isn't given to a log" {
  settings = Settings { rain: 1, teams: 6, spacing: 2.8 }
  var minga = Minga(1, settings), most_on_skids = 0
  while minga.stage != :home {
    expect minga.sea.time < 600
    look_at_tick(edit minga, settings, expect_own_loads)
    most_on_skids = max(most_on_skids, minga.house.skid_load())
  }

  expect most_on_skids == 1328
}

test "whatever the viewer does, each log that bears has its own load, at every tick" (
  seed: u16,
  from: Stage,
  changes: Meddlings,
) {
  set_time_limit(5m)
  var minga = left_alone_until(seed, from)
  watch_each_tick(edit minga, changes, 4, expect_own_loads)
}
