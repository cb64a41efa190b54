// Ranks the hosts that could take a copy.
import ./app { Template }
import ./fit
import ./host { Host, Process }

// From best to worst, so nothing is displaced while any host has room without that.
pub type Way = now | after_stops | displacing

pub data Choice { host: Text, way: Way, victims: List<Process>, harm: Harm, slack: Int }

// Returns none if the host can't take the copy.
pub fn Choice.of(name: Str, host: Host, template: Template) -> Choice? {
  (way, victims): (Way, List<Process>) = match fit.assess(host, template) {
    :now => (:now, [])
    :after_stops => (:after_stops, [])
    :displacing(found) => (:displacing, found)
    :rejected => return none
  }

  Choice { host: name, way, harm: harm(victims), slack: slack(host, template, victims), victims }
}

// Returns the position of the best choice.
pub fn best(choices: [Choice]) -> Size? {
  choices.find_min_by(it => (Int(it.way), it.harm, it.slack, it.host[..]))
}

// Any number of lesser victims is better than one that's more important.
pub data Harm { highest_priority: Int, stops: Int }
pub Harm is Ordered

fn harm(victims: [Process]) -> Harm {
  Harm {
    highest_priority: victims.map(victim => victim.template.priority).max() else 0,
    stops: victims.count(victim => victim.is_assigned()),
  }
}

// The share of the host's memory that the copy would leave free, plus that of its processor units,
// in millionths. Filling the tightest host keeps the large gaps for large copies.
fn slack(host: Host, template: Template, victims: [Process]) -> Int {
  load = host.staying().plus(template)
  memory = host.offer.memory - load.memory + victims.sum(victim => victim.template.memory)
  cpu = host.offer.cpu - load.cpu + victims.sum(victim => victim.template.cpu)
  memory * 1_000_000 / host.offer.memory + cpu * 1_000_000 / host.offer.cpu
}
