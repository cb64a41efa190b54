# Reviews

## 2027-01-07, at 4d38d62

**Tried,** on the built service: odd declarations and names, every role on the routes, updates with
spread and with broken commands, drains begun and ended, hung stops, a lost host, a kill while six
callers wrote, slow/spread.sh, and the gaps that NOTES.md names. With 900 applications updated over
200 hosts, no check-in was refused, and the slowest took 2.8 s. I also ran 140,000 random histories
through the planner, on up to 5 hosts and 7 applications. None panicked, failed the audit or failed
to settle.

Below, a host's size is its memory, and processor units are plentiful. A copy takes 2 of memory at
priority 0, and hosts check in and obey, unless it says otherwise.

### Bugs

**1. A drain stops an application's only running copy while no replacement is running.**

h1 and h2 offer 2 each. `db` has 1 copy, running on h1. `api` has 1 copy of memory 3 and shares a
host with `db`, so it's waiting. Then, with no other check-in between these:
1. `PUT /hosts/h1/drain`. `db`'s replacement is `starting` on h2.
2. Register h3 with 5, and have it check in.
3. `PUT /hosts/h2/drain`, and `DELETE /hosts/h2/drain`. Now `db` and `api` are `starting` on h3.
4. `PUT /hosts/h3/drain`, and `DELETE /hosts/h3/drain`.
5. h1 checks in twice.

- *Right:* `db` runs on h1 until a replacement is running. README.md says so under Maintenance, and
  it's the point of rule 8. Nothing has failed, and `db` wasn't scaled down.
- *Seen:* the last call of step 4 stops h1's copy as `not_needed`, and h2's too. After step 5, h1 is
  `drained`, and `db` is running nowhere. It stays down until h3 starts it.

Issue 19's closing note met this at seed 13557. It needs no spread.

**2. An update doesn't spread an application if something shares its host.**

This is the ticket's case 4, with a follower. h1, h2 and h3 offer 20, 30 and 40.
1. Declare `web` with 3 copies, and `log` with 1 copy that shares a host with `web`. All run on h1.
2. Declare `web` with `spread` true and a new command, and let the update finish.

- *Right:* one copy of `web` on each host. The ticket says that replacements are spread, and keeps
  only a companion "that's needed" on its own host. `log` needs one, and NOTES.md says that any copy
  of a companion will do.
- *Seen:* all three are replaced on h1, and h2 and h3 stay empty. Another update does the same.
  `GET /apps/web` shows `spread` true, 3 running and 0 outdated, with no warning, so losing h1 still
  takes the whole application down. Without `log`, each host gets one.

### For the owner to decide

I saw each of these, and each could hurt a user. NOTES.md describes or allows them.

Spreading:
- **A new fleet gets no spread.** Register three hosts, declare 3 spread copies, and let the hosts
  check in. All three run on h1, and stay there.
- **A passing displacement doubles copies up for good.** h1 (20) is full of a lesser copy, and h2 (6)
  is empty. Declare `db` (10, priority 5), and then 2 spread copies before h1 checks in. Both go to
  h2, though h1 is left with 10 free.
- **A hung stop keeps a spread copy waiting beside a host with room.** Turning `spread` off doesn't
  free it, and nor do check-ins that have no news. It takes some other change.
- **Sending that same declaration twice can stop a running copy,** as a client's retry would, despite
  rule 12. h1 (10) runs `low` (3), and a stop of 7 hangs there. Spread `web` (2 copies, priority 5)
  runs on h2 (4), and is reserved on h1. `big` (9, priority 3) waits. Turning `spread` off changes
  nothing, and the identical `PUT` then has `low` displaced.

Draining:
- **A drain can be held beside an empty host.** `proxy` (1 copy) and its followers `a` and `b` (6
  each) run on h1. Drain it with only h2 (10) free, and `proxy` and `a` move. Adding h3 (40) doesn't
  move `b`.
- **Ending such a drain stops a healthy follower.** The one that has moved is stopped as
  `companion_gone`, before it's running on h1 again.
- **Ending a drain can stop a companion's only running copy, on a third host.** h1, h2 and h3 offer
  6, 4 and 6. `a` (2 copies of 4) runs on h2, and is starting on h1 with its follower `b` (2 copies
  of 1). Its follower `c` (1 copy of 1) is waiting. Drain h1 and end the drain: h2's `a` is stopped.
- **A broken command holds a drain with no explanation.** The replacements never run, `held_by` is
  empty, and there's no `drain_waiting`. Declaring the old command frees it.

Updates:
- **A broken command can take down more than one copy.** With 4 copies and a stalled update, each
  scale-down drops the broken copy and breaks another, so at 2 copies only 1 runs.
- **So can a second try.** `web` runs on h1 (2) and h2 (3), and a broken command takes down h1's
  copy. A second broken command, with memory 3, takes down h2's, and none is running.

Hosts and placing:
- **If all hosts die, nothing shows it.** After 60 silent seconds, every host was `up` and every
  copy `running`. Only `last_check_in` tells.
- **A live host can be removed after an outage.** After the service was down for 45 seconds,
  `DELETE` on a host with a running copy gave 204, and the copy was started again elsewhere.
- **A blocked pair waits for a stray that won't stop,** though another host is empty.
- **An important follower can be shut out beside an empty host.** `proxy` (1 copy) runs on h1 (10).
  A follower of 12, at priority 9, waits though h2 (40) is empty.
