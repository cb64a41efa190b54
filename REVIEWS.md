# Reviews

## 2027-01-07, at 4d38d62

**Tried,** on the built service: odd declarations and names, every role on the routes, updates with
spread and with broken commands, drains begun and ended, hung stops, a lost host, a kill while six
callers wrote, slow/spread.sh, and the gaps that NOTES.md names. With 900 applications updated over
200 hosts, no check-in was refused, and the slowest took 2.8 s. I also ran 140,000 random histories
through the planner, on up to 5 hosts and 7 applications. None panicked, failed the audit or failed
to settle.

Below, a host's size is its memory, and processor units are plentiful. A copy takes 2 of memory at
priority 0, and hosts check in and obey, unless it says otherwise.

### Bugs

**1. A drain stops an application's only running copy while no replacement is running.**

h1 and h2 offer 2 each. `db` has 1 copy, running on h1. `api` has 1 copy of memory 3 and shares a
host with `db`, so it's waiting. Then, with no other check-in between these:
1. `PUT /hosts/h1/drain`. `db`'s replacement is `starting` on h2.
2. Register h3 with 5, and have it check in.
3. `PUT /hosts/h2/drain`, and `DELETE /hosts/h2/drain`. Now `db` and `api` are `starting` on h3.
4. `PUT /hosts/h3/drain`, and `DELETE /hosts/h3/drain`.
5. h1 checks in twice.

- *Right:* `db` runs on h1 until a replacement is running. README.md says so under Maintenance, and
  it's the point of rule 8. Nothing has failed, and `db` wasn't scaled down.
- *Seen:* the last call of step 4 stops h1's copy as `not_needed`, and h2's too. After step 5, h1 is
  `drained`, and `db` is running nowhere. It stays down until h3 starts it.

Issue 19's closing note met this at seed 13557. It needs no spread.

**2. An update doesn't spread an application if something shares its host.**

This is the ticket's case 4, with a follower. h1, h2 and h3 offer 20, 30 and 40.
1. Declare `web` with 3 copies, and `log` with 1 copy that shares a host with `web`. All run on h1.
2. Declare `web` with `spread` true and a new command, and let the update finish.

- *Right:* one copy of `web` on each host. The ticket says that replacements are spread, and keeps
  only a companion "that's needed" on its own host. `log` needs one, and NOTES.md says that any copy
  of a companion will do.
- *Seen:* all three are replaced on h1, and h2 and h3 stay empty. Another update does the same.
  `GET /apps/web` shows `spread` true, 3 running and 0 outdated, with no warning, so losing h1 still
  takes the whole application down. Without `log`, each host gets one.

### For the owner to decide

I saw each of these, and each could hurt a user. NOTES.md describes or allows them.

Spreading:
- **A new fleet gets no spread.** Register three hosts, declare 3 spread copies, and let the hosts
  check in. All three run on h1, and stay there.
- **A passing displacement doubles copies up for good.** h1 (20) is full of a lesser copy, and h2 (6)
  is empty. Declare `db` (10, priority 5), and then 2 spread copies before h1 checks in. Both go to
  h2, though h1 is left with 10 free.
- **A hung stop keeps a spread copy waiting beside a host with room.** Turning `spread` off doesn't
  free it, and nor do check-ins that have no news. It takes some other change.
- **Sending that same declaration twice can stop a running copy,** as a client's retry would, despite
  rule 12. h1 (10) runs `low` (3), and a stop of 7 hangs there. Spread `web` (2 copies, priority 5)
  runs on h2 (4), and is reserved on h1. `big` (9, priority 3) waits. Turning `spread` off changes
  nothing, and the identical `PUT` then has `low` displaced.

Draining:
- **A drain can be held beside an empty host.** `proxy` (1 copy) and its followers `a` and `b` (6
  each) run on h1. Drain it with only h2 (10) free, and `proxy` and `a` move. Adding h3 (40) doesn't
  move `b`.
- **Ending such a drain stops a healthy follower.** The one that has moved is stopped as
  `companion_gone`, before it's running on h1 again.
- **Ending a drain can stop a companion's only running copy, on a third host.** h1, h2 and h3 offer
  6, 4 and 6. `a` (2 copies of 4) runs on h2, and is starting on h1 with its follower `b` (2 copies
  of 1). Its follower `c` (1 copy of 1) is waiting. Drain h1 and end the drain: h2's `a` is stopped.
- **A broken command holds a drain with no explanation.** The replacements never run, `held_by` is
  empty, and there's no `drain_waiting`. Declaring the old command frees it.

Updates:
- **A broken command can take down more than one copy.** With 4 copies and a stalled update, each
  scale-down drops the broken copy and breaks another, so at 2 copies only 1 runs.
- **So can a second try.** `web` runs on h1 (2) and h2 (3), and a broken command takes down h1's
  copy. A second broken command, with memory 3, takes down h2's, and none is running.

Hosts and placing:
- **If all hosts die, nothing shows it.** After 60 silent seconds, every host was `up` and every
  copy `running`. Only `last_check_in` tells.
- **A live host can be removed after an outage.** After the service was down for 45 seconds,
  `DELETE` on a host with a running copy gave 204, and the copy was started again elsewhere.
- **A blocked pair waits for a stray that won't stop,** though another host is empty.
- **An important follower can be shut out beside an empty host.** `proxy` (1 copy) runs on h1 (10).
  A follower of 12, at priority 9, waits though h2 (40) is empty.

## 2027-01-07, a second look, at 1e7a494

The code is as it was for the review above, so its two bugs are still open. Sizes and defaults are
as they are there.

**Tried,** on the built service: malformed and largest check-ins, another host's ids in a report,
data files cut short, missing, linked or restored, a second server on the same data, 50 seconds of
refused writes, and upgrades in mid-displacement from the data of 51260ee and 236419e. On 200 hosts
I tried up to 16 companions each, a chain of 100, and losing 70 hosts while the rest checked in at
the same time. No live host was lost, and the slowest check-in took 7.9 s.

I also ran 34,000 random histories through the routes of a scratch copy that can lose a host on
demand, with hung stops and broken commands, on up to 20 hosts and 60 applications. None got a 500
or failed to settle. In 27,000 of them I watched for an application that ran fewer copies than it
had. All that's below was then seen on the service as it's committed.

### Bugs

**1. Draining a host during an update stops the application's last running copy, on another host.**

h1 and h2 offer 20 each. `web` has 2 copies and avoids itself, so one runs on each.
1. Declare `web` with a new command. h1's copy is stopping, and its replacement is reserved there.
2. h1 checks in, and is told to stop it.
3. Before h1 confirms that, `PUT /hosts/h1/drain`.
4. h2 checks in.

- *Right:* h2's copy runs on. README.md says that an update "replaces one copy at a time, each once
  the last is running", and no new copy has run. NOTES.md excuses only a replacement that's
  "displaced, lost or scaled away", and a drain is there to keep applications up.
- *Seen:* step 3 stops h2's copy as `outdated`, and after step 4 `web` is running nowhere. If the
  new command is broken, it stays down. The same happens with no `avoid`, if each host offers 2.

**2. A hung stop can keep an important copy down, shown as `starting`, with no reason.**

h1, h2 and h3 offer 10, 20 and 40. `db` (priority 9) and `batch` each run their one copy on h1.
1. Declare `batch` as avoiding `db`. It's replaced on h2, and its stop on h1 hangs.
2. `db`'s process dies, and h1 goes on checking in without it.

- *Right:* `db` is started on h3, which is empty, or else it counts as `waiting` and every host says
  why. That's rule 6, and SPEC.md's promise to explain every waiting copy. A copy that a stray keeps
  from starting is already treated so.
- *Seen:* h1 is never told to start `db`, and nor is any other host. After 45 seconds
  `GET /apps/db` still showed 1 starting and 0 waiting, with no `waiting`. It starts only when
  `batch` has stopped.

It needs no death, if `db` has just been assigned to h1 at step 1. Nor does it need `avoid`: h1 (8)
runs `proxy` and its follower `api` (4 each), `proxy` gets a new command, its stop hangs, and `api`
dies.

**3. One declaration displaces two processes, where one of them would be enough.**

h1 offers 5 and runs `small` (5). h2 offers 8 and runs `big` (8). Declare `api` with 2 copies of 4,
at priority 5.

- *Right:* only `big` is displaced, since both copies then fit on h2. README.md says that "no more
  are displaced than it takes when the victims are chosen, and a needless stop is called off".
  Both were chosen in one change, and neither host had been told.
- *Seen:* both are displaced. If h1 confirms first, `small` is down for good. If h2 does, both
  copies go to h2 after all, and `small` is stopped just to be started again on h1.

**4. Within the quotas, a companion that thousands of copies wait for can't be declared again.**

200 hosts offer 250 each. `s0` to `s7` each have 200 copies of 1, and avoid themselves. 900
applications each have 9 copies and share a host with all eight, at priorities 0 to 9 in turn. All
9,700 copies run. Remove `s0`, let the stops be confirmed, and send its declaration again.

- *Right:* it's accepted, and the followers start again. With every priority 0, that takes 0.5 s.
- *Seen:* 422 `over_cpu` after 10 s, and the same on a retry, so 8,100 copies stay down. Raising
  `s0` through 1, 20, 50 and 100 copies gets round it. Scaling it to 0 and back fails in the same
  way. That takes 5.9 s with four companions, and 2.3 s on 36 hosts with 3,600 followers.

### For the owner to decide

I saw each of these, and each could hurt a user. NOTES.md describes or allows them.
- **A slip in `share_host_with` takes a whole application down.** Give a running `web` the companion
  `porxy`, which isn't declared. The reply is 200, and every copy is stopped at once.
- **A new `avoid` restarts every copy at once.** `db` (3 copies, priority 9) runs on h1 with `log`.
  Have `db` avoid `log`: all three are stopped before any replacement runs, and `log` stays.
- **Ending a held drain can stop, for good, a follower that never moved.** h1 (16) runs `proxy` (3)
  and its followers `a` (4) and `b` (1, priority 1). Drain it, and `proxy` and `b` move to h2 (4).
  End the drain: `a` is stopped as `companion_gone`, and waits beside an empty h1.
- **A reserved pair waits for a hung stop beside an empty host.** `api` (4, priority 9) brings
  `proxy` to h1 (10), displacing `batch` (10), whose stop hangs. Add h2 (40): `batch` starts there,
  and the pair doesn't. NOTES.md says this only of a pair that a stray blocks.
- **Adding a companion's copy and scaling it back, as NOTES.md advises, can take it down.** `db` (3)
  runs on h1 (6), its follower (5) waits, and h2 (13) is empty. Raise `db` to 2 and at once lower it
  to 1: h1's running copy is stopped before h2's has started.
- **A displacement during an update takes down both copies.** h1 (4) runs both copies of `web`. Give
  it a new command, and declare `job` at priority 1: the second copy is stopped as `outdated` too.
- **Restoring a backup stops all that has started since,** as unknown, at each host's next check-in,
  and brings back old commands. A journal cut in half stopped them too: the service started with
  only a line in its log. README.md says nothing of backups.
