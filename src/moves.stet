// A copy on a draining host and its replacement are one copy on the move. Their processes have the
// same `move`.
import ./host { Host, Process }
import ./ids { MoveId, ProcessId }

pub data Member { host: Text, process: Process }

// A replacement is `stranded` if a drain has begun on its host too. It stays only while something
// there needs it.
pub data Move { old_copy: Member, replacement: Member? = none, stranded: List<Member> = [] }

// It leaves out processes that are stopping or lost, so a replacement whose old copy is either is
// an ordinary copy.
pub fn under_way(hosts: Map<Text, Host>) -> Map<MoveId, Move> { under_way_of(hosts, _ => true) }

// The same, for just some applications.
pub fn under_way_of(hosts: Map<Text, Host>, is_wanted: fn(Str) -> Bool) -> Map<MoveId, Move> {
  var moves = Map<MoveId, Move>()
  for (id, member) in members(hosts, is_wanted, is_draining: true) {
    if edit moves.get(id) is some(move) {
      move.stranded.push(member)
    } else {
      moves[id] = Move { old_copy: member }
    }
  }

  if moves.is_empty() { return moves }
  for id, member in replacements(hosts, is_wanted) {
    if edit moves.get(id) is some(move) { move.replacement = member }
  }

  moves
}

// The best replacement in each move, even if the old copy is stopping or lost. One that can start
// is better than one that's blocked.
pub fn replacements(hosts: Map<Text, Host>, is_wanted: fn(Str) -> Bool) -> Map<MoveId, Member> {
  var best = Map<MoveId, Member>()
  for (id, member) in members(hosts, is_wanted, is_draining: false) {
    is_better = best.get(id) is none
      or (hosts[best[id].host].is_blocked(best[id].process)
        and not hosts[member.host].keeps_waiting(member.process))
    if is_better { best[id] = member }
  }

  best
}

// Those that are furthest along come first, and then the oldest.
fn members(
  hosts: Map<Text, Host>,
  is_wanted: fn(Str) -> Bool,
  is_draining: Bool,
) -> List<(MoveId, Member)> {
  var found = List<(MoveId, Member)>()
  for name, host in hosts {
    if host.is_draining != is_draining or host.contact is :lost { continue }
    for process in host.processes {
      if process.is_staying() and process.move is some(id) and is_wanted(process.template.app) {
        found.push((id, Member { host: name, process }))
      }
    }
  }

  found.sort_by(
    ((_, it)) => (not it.process.is_running, not it.process.is_assigned(), it.process.id[..])
  )
  found
}

pub fn Move.has_arrived(self) -> Bool { @replacement is some(it) and it.process.is_running }

// The old copy counts as the copy until its replacement runs. These are the other processes.
pub fn Move.uncounted(self) -> List<Member> {
  var others = copy @stranded
  if @replacement is some(it) {
    others.push(if @has_arrived() { @old_copy } else { it })
  }

  others
}

// The processes that are staying, but don't count as copies.
pub fn uncounted(moves: Map<MoveId, Move>) -> Set<ProcessId> {
  var ids = Set<ProcessId>()
  for _, move in moves {
    for member in move.uncounted() { ids.add(member.process.id) }
  }

  ids
}

// The moves of all the processes that are neither stopping nor lost.
pub fn living(hosts: Map<Text, Host>) -> Set<MoveId> {
  var ids = Set<MoveId>()
  for _, host in hosts {
    if host.contact is :lost { continue }
    for process in host.processes {
      if process.is_staying() and process.move is some(id) { ids.add(id) }
    }
  }

  ids
}
