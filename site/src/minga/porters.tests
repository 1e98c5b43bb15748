import ../land/sea { Sea }
import ../rules/haul { Help }

const land = Coast(1)

test "porters keep logs under a moving house, as far apart as they're asked to" {
  spacing: F32 = each(1.2, 2.0, 2.8)
  var load = House(land), crew = gather(load.stern()), logs = rollers.laid_out(load, 1.8)
  for _ in 0..5400 {
    load.tick(land, Sea {}, 0, rollers.under_house(logs), false, Help { teams: 3, pace: 300 })
    rollers.tick(edit logs, load, land, false)
    work(edit crew, edit logs, load, land, spacing)

    // The pairs work at the same time, but each carried log has just one of them under it.
    for number, log in logs {
      expect crew.count(pair => pair.held() == number)
        == (if log.place == :carried { 1 } else { 0 })
    }
  }

  under = rollers.under_house(logs).sorted()
  expect load.x() > coast.old_site + 25 and under.size >= 3
  for i in 1..under.size { expect (under[i] - under[i - 1]).is_near(spacing, 0.15) }
  expect logs.all(log => log.at.x > load.stern() - 3)
}

test "a log rolls half as far as the house goes, unless it's lashed" {
  are_lashed = each(false, true)
  var load = House(land), logs = rollers.laid_out(load, 1.5)
  start = logs[0].at.x
  for _ in 0..180 {
    load.tick(land, Sea {}, 0, rollers.under_house(logs), are_lashed, Help { teams: 6, pace: 600 })
    rollers.tick(edit logs, load, land, are_lashed)
  }

  moved = load.x() - coast.old_site
  expect moved > 1
    and (logs[0].at.x - start).is_near(if are_lashed { moved } else { moved / 2 }, 0.01)
}

test "resting porters stow their logs and leave the water" {
  var logs = rollers.laid_out(House(land), 1.5), crew = gather(95)
  (crew[0].job, logs[0].place) = (:carrying(0), :carried)
  for _ in 0..1200 { rest(edit crew, edit logs, Reach(land, :near, 1), 95) }
  expect logs[0].place == :stowed
  expect crew.all(pair => land.height(pair.feet.x) > 1)
}
