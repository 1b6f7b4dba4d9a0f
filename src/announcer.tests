import ./device { Status }
import ./drawn_matches { Line, mended_match }
import ./report { NodeId }
import ./runs { Run, Weather, watch }

test "each cause of a wait is announced once, when it has lasted about 2 seconds" {
  run = Run("""
    devices ann bob
    0:00 ann report no wait
    0:10 bob crash
    0:20 ann report a long wait
    0:30 bob disconnect
    0:40.2 bob restart
    0:50 bob reconnect
    """)

  waits = run.entries.filter_map(entry => match entry.happening {
    :waiting(wait) => some((entry.at, entry.device, wait.culprits))
    else => none
  })

  expect waits == [(22s, 0, [(1, :down)]), (42s, 0, [(1, :disconnected)])]
}

test "a device that's down for a minute is announced, even by one whose radio keeps cutting out" {
  var text = "devices ann bob\n0:00 bob crash\n0:00 ann report foul\n1:00 bob restart\n"
  for second in 1..59 {
    verb = if second % 2 == 1 { "disconnect" } else { "reconnect" }
    text.add("0:{second.zero_pad(2)} ann {verb}\n")
  }

  run = Run(text)
  first = run.entries.first_where(entry => {
    entry.happening is :waiting(wait) and wait.culprits.has((1, :down))
  })

  expect first?.at == 2s
}

test "in any match, a wait or a cause that lasts 2 seconds is announced, whatever else changes" (
  lines: List<Line>,
  seed: u64,
  weather: Weather,
) {
  // These are all Ann's. `since` has when her wait began, under none, and when each cause did.
  var announced: Holdup? = none, announced_at = 0s
  var since = Map<(Report, (NodeId, Status)?), Duration>()
  watch(mended_match(lines).text, weather.conditions, seed, 10s, (simulation, entries) => {
    for entry in entries {
      if entry.device == 0 and entry.happening is :waiting(wait) {
        // The timeline isn't flooded either.
        expect wait != announced and entry.at - announced_at >= 2s
        announced = wait
        announced_at = entry.at
      }
    }

    earlier = replace(edit since, Map())
    wait = blame.holdup_of(simulation, 0) else return
    var causes = wait.culprits.map(culprit => some(culprit))
    causes.push(none)
    for cause in causes {
      start = earlier.get((wait.report, cause)) else simulation.now
      since[(wait.report, cause)] = start
      if simulation.now - start <= 2s { continue }
      expect announced is some(latest)
        and latest.report == wait.report
        and (cause is none or latest.culprits.any(culprit => culprit == cause))
    }
  })
}
