// Which copy of each companion to keep on a host. During an update they differ in size, and any one
// will do for those that need it.
import ./host { Load, Process }

// Each companion whose copies trade memory for processor units can double the number of mixes.
const max_mixes = 256

// One copy of each companion, by position, and the load that they bring the host to.
pub data Mix { positions: List<Int>, load: Load }

// Returns the mixes that no other beats in both resources, from the least memory to the least
// processor units. `companions` has the position of one copy of each.
pub fn lightest(processes: [Process], companions: [Int], base: Load) -> List<Mix> {
  var mixes: List<Mix> = [Mix { positions: [], load: base }]
  for companion in companions {
    var longer = List<Mix>()
    for at, process in processes {
      if process.template.app != processes[companion].template.app { continue }
      for mix in mixes {
        longer.push(Mix { positions: mix.positions + [at], load: mix.load.plus(process.template) })
      }
    }

    mixes = thinned(unbeaten(longer))
  }

  mixes
}

fn unbeaten(take mixes: List<Mix>) -> List<Mix> {
  mixes.sort_by(mix => (mix.load.memory, mix.load.cpu))
  var found = List<Mix>()
  for mix in take mixes {
    if found.last() is some(last) and last.load.cpu <= mix.load.cpu { continue }
    found.push(mix)
  }

  found
}

// Keeps both ends, and an even spread between them.
fn thinned(take mixes: List<Mix>) -> List<Mix> {
  if mixes.size <= max_mixes { return mixes }
  List.filled_by(max_mixes, at => copy mixes[at * (mixes.size - 1) / (max_mixes - 1)])
}
