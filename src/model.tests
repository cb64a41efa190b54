// The rules in NOTES.md and README.md, written plainly and by brute force, for the random histories
// to test. They share no logic with the planner or with the audit. This file lists them, and model/
// has a file for each topic. Each of those begins with its rules, and ends with any exceptions,
// which are the orders of a plan's steps in which a rule is allowed to give way. The top of
// histories.tests lists the histories that are known to fail.
import ./model/blocked
import ./model/change { Change }
import ./model/companions
import ./model/drains
import ./model/placing
import ./model/reasons
import ./model/spread
import ./model/stops
import ./model/surplus
import ./model/updates
import ./planner { Cluster }

// Every plan that a Fleet makes has to pass these.
pub fn expect_rules_of_plan(change: Change) {
  stops.expect_fair_stops(change)
  surplus.expect_unmoved_followers_kept(change)
  surplus.expect_idle_copies_stopped_first(change)
  stops.expect_no_needless_stop(change)
  placing.expect_no_place_stolen(change)
  companions.expect_no_follower_shut_out(change)
  updates.expect_stalled_updates_explained(change)
  updates.expect_only_given_up_copies_awaited(change)
  drains.expect_draining_hosts_left(change)
  drains.expect_needed_companions_brought(change)
  spread.expect_copies_spread(change)
  spread.expect_nothing_displaced_to_spread(change)
  placing.expect_declared_rules(change.after)
}

// These try every set of victims, so they suit only the small hosts of a history.
pub fn expect_rules_of_cluster(cluster: Cluster) {
  for _, host in cluster.hosts { placing.expect_fewest_victims(host, cluster) }
  placing.expect_no_copy_waits_in_vain(cluster)
  reasons.expect_waiting_copies_explained(cluster)
  blocked.expect_starting_copies_told(cluster)
  blocked.expect_no_copy_stranded(cluster)
  drains.expect_no_drain_waits_in_vain(cluster)
}
