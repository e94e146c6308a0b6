// Each take's drawing time. Twelve of them are too slow to work out at every move of a slider, so
// they wait until the plotter's settings are still, and then come one at a time.
import ./plotter/machine { Machine }
import ./plotter/timing { schedule }
import ./plotting
import ./shelf

const settling_time = 200ms
const pause = 20ms

data Timed { machine: Machine, seconds: F64 }

// The pen's width makes no difference to the time.
live timed_on = Machine { ..plotting.plotter, pen: machine.thinnest_pen }
live sound_keys = shelf.entries.filter(entry => entry.kept is not none).map(entry => entry.key)

var times = Map<Text, Timed>()

// Gives none until there's a time for the plotter as it's set now.
pub fn seconds_for(key: Str) -> F64? {
  timed = try @times.get(key)
  if timed.machine == @timed_on { timed.seconds } else { none }
}

task time_takes {
  restart on @timed_on, @sound_keys

  await sleep(settling_time)
  for entry in shelf.entries {
    kept = entry.kept else continue
    if seconds_for(entry.key) is not none { continue }
    seconds = schedule(kept.plot.tour, @timed_on).seconds()
    @times[entry.key] = Timed { machine: @timed_on, seconds }
    await sleep(pause)
  }
}
