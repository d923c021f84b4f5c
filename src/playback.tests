// Reads a scenario and plays it, for the tests of the simulator, the trace and the report.
import ./parser
import ./scenario { Scenario }
import ./simulation { Happening, Simulation, default_end }

pub data Playback { scenario: Scenario, run: Simulation }

pub fn Playback.new(text: Str, seed: Int = 1) -> Playback {
  scenario = parser.parse(text)
  Playback { scenario, run: Simulation.new(scenario, seed) }
}

// Plays on until that time, or else until the command would stop.
pub fn Playback.play(edit self, until: Duration? = none) {
  @run.run_until(until else default_end(@scenario))
}

// Does the same, and returns what --trace would print on the way.
pub fn Playback.watch(edit self, until: Duration? = none) -> List<(Duration, Happening)> {
  var seen = List<(Duration, Happening)>()
  @run.watch_until(until else default_end(@scenario), (at, happening) => seen.push((at, happening)))
  seen
}
