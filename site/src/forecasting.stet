// The forecast that's on show, and the workers that make it.
import worker
import ./day { Day, day_beats }
import ./fleet
import ./outlook { Forecast, left_until }
import ./session
import ./sky { Sky }

pub live forecast = session.changes.outlook.forecast

// No figure on show belongs to an earlier sky, or to a day that's over.
tested claim if @forecast is some(shown) {
  not session.world.is_held()
    and shown.day.eve <= session.world.network.now < shown.day.eve + day_beats
    and is_same_but_for_retired(shown.day.sky, session.world.network.sky)
}

fn is_same_but_for_retired(take before: Sky, after: Sky) -> Bool {
  for node in 0..fleet.node_count {
    if before.is_retiring(node) and not after.has(node) { before.remove(node) }
  }

  before == after
}

task work_out_forecast {
  run while not session.changes.outlook.is_changing
  restart on session.changes.outlook.number

  // A key that's held down would start and stop a worker for each of its repeats.
  await sleep(100ms)
  number = session.changes.outlook.number
  (start, unchanged) = (session.changes.outlook.start, session.changes.outlook.unchanged)
  eve = start.network.now
  (coming, otherwise) = await all(
    () => await in_worker(() => Day(start)),
    () => if unchanged is some(before) {
      some(await in_worker(() => Day(left_until(before, eve))))
    } else {
      none
    },
  )
  session.accept_forecast(number, Forecast { day: coming, unchanged: otherwise })
}

live is_lagging = session.changes.outlook.is_lagging(session.world.network.now)

// A change can go on for minutes, and its forecast shouldn't have all of them to run through first.
task catch_up {
  run while @is_lagging

  while @is_lagging and session.changes.outlook.unchanged is some(unchanged) {
    from = copy unchanged
    later = await in_worker(() => left_until(from, from.network.now + day_beats))
    session.catch_up(from, later)
  }
}

// A worker's script may fail to load for a while.
fn in_worker<R: Owned + Copy>(job: pure fn() -> R uses nothing) -> R {
  loop {
    if await worker.run(job) is some(found) { return found }
    await sleep(2s)
  }
}
