// Ranks the hosts that could take a copy.
import ./app { Template }
import ./fit
import ./host { Host }

pub type Speed = now | after_stops

pub data Choice { host: Text, speed: Speed, slack: Int }

// Returns none if the host can't take the copy.
pub fn Choice.of(name: Str, host: Host, template: Template) -> Choice? {
  speed: Speed = match fit.assess(host, template) {
    :now => :now
    :after_stops => :after_stops
    :rejected => return none
  }

  Choice { host: name, speed, slack: slack(host, template) }
}

// Returns the position of the best choice.
pub fn best(choices: [Choice]) -> Size? {
  choices.find_min_by(it => (Int(it.speed), it.slack, it.host[..]))
}

// The share of the host's memory that the copy would leave free, plus that of its processor units,
// in millionths. Filling the tightest host keeps the large gaps for large copies.
fn slack(host: Host, template: Template) -> Int {
  load = host.staying().plus(template)
  (host.offer.memory - load.memory) * 1_000_000 / host.offer.memory
    + (host.offer.cpu - load.cpu) * 1_000_000 / host.offer.cpu
}
