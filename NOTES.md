# Notes

These are the rules that must always hold, and then those that neither SPEC.md nor README.md gives.
README.md defines the terms. There's no open question about the spec.

## Rules that must always hold
1. A host is never assigned more memory or processor units than it offers.
2. My process is displaced only for one of strictly higher priority, whatever the stop is called.
3. Nothing is displaced in vain: only if the more important copy then has all the room it needs, and
   so has each companion that it brings.
4. A process's resources stay occupied until its own host confirms the stop.
5. A copy never starts beside one that it must avoid, or without one that it must share a host with.
6. If a host has room for my copy, with the companions that it can bring, it gets placed.
7. If my copy waits, or its update or a drain does for want of a place, I'm told why for every host.
   I'm also told which applications hold up the drain.
8. If my copy is counted as `starting`, its host is told to start it.
9. Trouble in the service itself, such as a restart or a full disk, never stops or moves a process.
10. My copy is stopped as drained only when a replacement of its own is running, on a host that's
    neither lost nor draining.
11. A host gets no new copy during a drain, and one that's shown as `drained` has nothing on it.
12. Ending a drain never stops a running copy as surplus while one that isn't running, and that no
    running follower needs, could go instead.
13. A drain never makes my update take down one more copy. Its end can still stop one as surplus, as
    Draining says.
14. Nothing is displaced just to spread copies, and turning `spread` on or off never by itself stops
    a running copy.

## Other rules

### Declaring
- It's one team, so any developer may change any application and choose any priority.
- Applications that name each other as companions in a circle are refused.
- A new priority, `avoid` or `share_host_with` applies at once. A copy that breaks its own rule, or
  whose companion goes, is stopped and placed again.

### Placing
- Copies are placed in order of priority. Among equals, those that share hosts go first, and then
  the largest.
- A copy goes to a host that has room now, or else one whose room is already being freed, and only
  then displaces. Among equals it takes the host that it leaves fullest.
- To displace, it takes the host whose most important victim is least important, and then the one
  with the fewest stops. Among equals on a host, the newest go first. A lesser neighbor that it has
  to avoid can be displaced too.
- Room that's being freed is reserved for the copy, and only a more important one can take it. If
  that happens in the change that reserved it, the victims are shown as displaced by the taker.
- A copy gives up its reservation if another host can start it at once, or if it's outdated, in its
  turn to be updated. A companion keeps it while a follower there needs it, so a reserved pair waits
  for a stop that hangs, even beside an empty host.
- After an upgrade that changes these rules, the first check-in or other change applies them.

### Companions
- Any copy of a companion will do. It's displaced only together with all that need it there, so an
  important follower protects it. Of several, the oldest is kept if it fits, or else a smaller one.
- A waiting copy brings the companions that a host lacks, and theirs in turn. Each has to have a
  copy with no place, or one that got its place in the same change, that nothing needs there, and
  whose victims can stay after all. A companion whose stop can be called off stays where it is
  instead.
- The group goes to one host, whole or not at all, by the rules for one copy. It displaces just what
  its follower may, the victims are shown as displaced by the follower, and its room is reserved at
  the follower's priority. A companion that nothing brings has only its own priority.
- A companion goes where the copies that need it have room. So if more copies wait for one than it
  has to spare, each would rather join it than bring it, and a group that others have to join takes
  the host with the most room. Both only decide among hosts that would displace alike.
- A lesser follower can keep a more important one from a companion that the same change places, if
  the greater's chance comes only after the lesser has had its turn. That's so if the change begins
  to update a lesser companion on its own host, to a smaller size, or if a lesser copy displaces
  another of the greater's companions, or brings it as a drain's replacement.
- Running copies are never moved just to pack better, so a follower that's declared later than its
  companion can be shut out. Add a copy of the companion, and scale it back once that's running.
  Doing so sooner can stop the only copy that is.

### Spreading
- Running, starting and reserved copies count toward a host's number, even outdated ones. Stopping
  ones don't, and neither does the one that's being replaced. The rules under Placing settle ties.
- A spread copy waits for a stop rather than go to a host that has more of its copies. So a stop
  that hangs keeps it waiting, until the stop is confirmed or that host is drained or lost. But a
  host that hasn't yet been told to stop a displaced process comes after the others that have room,
  unless the copy can start there at once, since that process might still be spared.
- If it has to displace, the number decides only among hosts whose victims are as important and as
  many.
- Replacements are spread too, whatever they replace, but a companion that's brought goes with its
  follower. Of the copies that the same change has placed, a follower takes the latest that it can.
- While an update has outdated copies beside a follower, its ties go to the host that it leaves
  fullest, unless a follower has a copy with no place. Only those are then given room.
- A reserved or blocked copy that leaves its host takes the one with the fewest, of those that can
  start it at once. A reserved one stays if that has more than its own host, unless its own has an
  unknown process, or a displaced one that might be spared.
- Copies that are waiting all go to the first host to have room for them, as when a new fleet's
  hosts check in one by one. They aren't moved when others come.
- A change of `spread` alone applies from the next change, and sending the same declaration again is
  one. A reservation may then move, and another copy displace something for its room.

### Stopping
- A copy is replaced as soon as its stop is ordered, so more than `copies` may briefly run.
- A needless stop is called off if the host hasn't been told yet, and the copy hasn't been replaced.
  The process then comes before its equals' new copies, and takes its room back from lesser
  reservations. It doesn't take one that something was just stopped for, or if it's outdated, one
  from an earlier change. A replacement that the same change put on its own host gives way to it.
- Scaling down stops reserved copies first, then blocked ones, then others that aren't running, then
  a draining host's that have no replacement, then outdated ones, and then the newest. A companion
  goes last if a follower would lose by it, and then the least important followers lose. Each
  companion is judged by itself, so a follower of two may be moved when it needn't have been.
- A process that dies is started again on the same host, with no limit on tries. It gets a new id if
  the host listed it as stopped.

### Updating
- An old copy is stopped without waiting for its replacement to run, but only when that has a place.
  The update waits if it would open that place to a more important copy. If that copy needs the old
  one's own room, the old one is displaced instead.
- A companion that's needed is updated on its own host, and its followers keep running meanwhile. If
  it's spread, that's so only of the last copy that's running beside a follower, or of the oldest if
  none is running there.
- An update goes on if its last replacement is displaced, lost or scaled away before it ever ran. So
  a broken command can then take down one more copy. So can a second try, if its replacement has no
  room where the broken copy is.
- If a drain, or its end, leaves a copy that an update was waiting for with no place, the update
  stops no other until that's placed again and running. Of the copies that are waiting, it's the
  first to be placed and the last to be scaled away. The wait outlasts the drain and any new
  command. It ends if the host is removed, or the old copy's stop is called off.
- An update also waits for an outdated copy on a draining host that isn't running, or for its
  replacement, since it would otherwise have replaced that one first.

### Hosts
- A host is lost after missing about 30 seconds of check-ins. Only time in which the service hears
  from some other host counts, so the last host left is never shown as lost. If all hosts die
  together, their copies are still shown as running.
- A lost host's copies are replaced without its confirmation, so one that's only cut off runs extra
  copies. When it comes back, its copies count again, and the surplus is stopped.
- A host that runs an unknown process starts nothing until it has stopped that. Its running copies
  are left alone.
- A blocked copy counts as waiting, and a new follower beside it is only reserved. It's replaced as
  soon as another host can start it at once, without displacing, unless it's its host's only copy of
  a companion that's needed there. So a blocked pair waits for the stop, if the companion has no
  other copy, and draining its host is the way to move it. The replacement is as declared now, even
  during an update, and a follower may take it along like any new copy. If it loses its place in the
  same change, the old copy stays.
- An offer can't shrink below what's assigned or reserved. To shrink a full host, drain it first.
- The service's own downtime counts as silence when a host is removed, so after an outage an
  operator can remove a live host that hasn't checked in again yet, and drop its processes.

### Draining
- A drain lasts through restarts, new offers and silence, until it's ended or the host is removed.
- The host's reservations are given up and placed again, except a companion's, for as long as an
  assigned copy there needs it. That one is moved like the host's other companions.
- A process that dies there is restarted there, and a needless stop there is called off, unless that
  copy has a place elsewhere.
- Each copy there that isn't stopping gets one replacement, and they don't take turns. It's placed
  as a waiting copy would be, but after its equals that have no place. It's as declared then, so an
  outdated or blocked copy on a draining host is moved by the drain alone.
- The two count as one copy: the old one, until the replacement runs. If that copy is surplus, both
  are stopped. An old copy that's blocked or reserved ranks as its replacement does in a scale-down.
- If a replacement loses its place, or its own host is drained, the old copy gets another. One
  that's left on a draining host is stopped as not needed, once nothing there needs it.
- A companion that's needed on a draining host gets its replacement only when a follower's
  replacement brings it, or once nothing there needs it. It isn't stopped as drained before its
  followers. Of several copies there, only one is needed. If its replacement displaces a follower's
  in the change that would have stopped that follower, the follower stays and gets another.
- A companion's replacement isn't moved again for a follower that can't join it. That follower holds
  the drain until there's room beside it, or the companion is given another copy.
- While a draining host is lost, its copies' replacements are ordinary ones. If it comes back, each
  old copy runs on until its replacement does.
- When a drain ends, the old copies that aren't stopping and their replacements all count as copies,
  and the surplus is stopped, on whichever hosts it is:
  - First go the copies that aren't running, and that no running follower needs.
  - Last go a running follower whose replacement has no place, and its companions, even on another
    host that's still draining. Where one of those would have gone, its own replacement goes
    instead. That's decided afresh as each drain ends, so when drains overlap, a follower that was
    kept when the first ended can be stopped when the second does.
  - Otherwise they go as in a scale-down. So a blocked old copy goes if its replacement can start,
    and of a companion that's running on both hosts, the one with the less important followers goes.
    But followers don't keep a replacement that isn't running in place of an old copy that is.
  - A running copy can go even during an update, if running followers need those that aren't.
  - A follower whose companion goes is stopped, however important, and that isn't a displacement.
    One that had moved is placed again like any waiting copy. It may wait, as when its old room is
    taken or another of its companions has left, or displace a lesser one, even one that couldn't
    move.

### Limits
- There may be 200 hosts, 1,000 applications, 10,000 declared copies, and 250 processes on a host.
- Up to 256 mixes of companions' copies are compared on a host. There are more only if several have
  copies there that trade memory for processor units, and then a very tight fit can be missed.
- Any number of applications may update at once. With 900 updating on 200 hosts, a plan takes about
  0.3 s, so check-ins queue and some get 503. A refused one counts as silence.
- Any number of hosts may be drained at once. With all 10,000 copies on the move, beginning or
  ending a drain takes up to about 1.4 s.
- Bringing back a companion that thousands of copies wait for can be refused, with 422 `over_cpu`.
  Raising its copies in steps gets round that.
- A name is 1 to 63 of a-z, 0-9, `-`, `_` and `.`, and begins with a letter or a digit.
- A report may list 1,000 running and 1,000 stopped ids, each of up to 64 bytes.
