// Notices hosts that have stopped checking in.
//
// Silence is counted in rounds, and a round counts only if some host was heard in it. Going by the
// clock, every host would look lost after the service had been down, out of disk or cut off. The
// first one back would then have its processes displaced by copies that are still running.
import server/jobs
import server/saved_state { Tx }
import ./host { Report }
import ./state { Pulse, State, database }

const round = 5s
const max_silent_rounds = 6

// Runs for as long as the server does.
pub fn watch() {
  jobs.every(database, "count silent rounds", round, end_round)
}

pub fn record_check_in(edit state: State, name: Str, report: Report, now: Moment) {
  claim state.confirmed.row(name) == report.stopped

  state.pulses.put(name, Pulse { heard_at: now, rounds_since: 0 })
  state.confirmed.put(name, report.stopped)
}

// Whether the host has checked in so lately that it's presumably still running its processes.
pub fn is_active(state: State, name: Str, now: Moment) -> Bool {
  state.pulses.get(name) is some(pulse) and now - pulse.heard_at <= round * max_silent_rounds
}

fn end_round(edit state: State, edit tx: Tx) {
  pulses = state.pulses.all().to_list()
  if not pulses.any(((_, pulse)) => pulse.rounds_since == 0) { return }

  before = copy state
  var has_lost_any = false
  for (name, pulse) in pulses {
    if pulse.rounds_since > max_silent_rounds { continue }  // It's lost already.
    state.pulses.put(name, Pulse { ..pulse, rounds_since: pulse.rounds_since + 1 })
    if pulse.rounds_since == max_silent_rounds {
      if not state.hosts.update(name, host => host.lose()) { panic("a pulse has a host") }
      has_lost_any = true
    }
  }

  if has_lost_any { state.replan(before, edit tx) }
}
