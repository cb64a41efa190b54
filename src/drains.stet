// The steps of a plan that empty a draining host.
part of planner

fn Cluster.leave_draining_hosts(edit self) {
  claim frees_nothing(old @hosts, @hosts)

  for _, edit host in @hosts {
    if host.is_draining { leave(edit host) }
  }
}

// Gives up the reservations that nothing needs. A follower that goes may set its companion free.
fn leave(edit host: Host) {
  claim still_holds(old host, host)

  while host.processes.last_where(it => not it.is_assigned() and not neighbors.is_needed(host, it))
      is some(process) {
    host.stop(process.id, :not_needed)
  }
}
