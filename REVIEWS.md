# Reviews

## 2027-01-08, of d9f255a

This second review looked where the one below didn't, and found two more bugs. The code hasn't changed in between, so that review's bugs and questions still stand. Again, a machine claims its label as its name, and a connection is bridgeable unless it's called a tie.

### Bugs, worst first

**1. A machine that's enrolled again can have its report answered with 204, and lost.**
- *Input:* `a.db` reports. `a.web` reports a tie to `db` 300 times, with the `idempotency-key` headers `report-1` to `report-300`, which is five hours at one a minute. It's rebuilt that day, so its company retires it, and enrolls `web` again. The new agent's count starts afresh, and it sends the same report with its new bearer token and `report-1`.
- *Right answer:* the report is stored, and the two are one group. It's a new machine's first write, and README.md says that an accepted report is stored. That's what happens if the old machine had sent 200 or fewer.
- *What it did:* it answered 204, but `GET /machines/a.web` has `has_reported: false` and no connections. A plan then booked `a.db` alone, with nothing in `left_out`, and it switched and was done without `a.web`. That breaks the first rule in SPEC.md.
- A different report under that header gets 409 `key_reused`. After a day's 1,440 reports, about 1,240 of the old machine's keys still counted against the new one, and a restart doesn't help. An agent whose keys are random, or that sends none, isn't affected.

**2. A plan takes a group out of an approved wave because another group was tied to an outsider.**
- *Input:* `a.web` is tied to `a.db`. Offer one wave for 50, plan, have both companies approve it, and have both machines prepare. `a.web` reports that connection as bridgeable, and a new machine, `a.new`, reports a tie to `web`. `GET /groups` now has `a.db` by itself. Send `POST /plan`.
- *Right answer:* `a.web` is taken out, and `a.db` stays, still ready. NOTES.md says that a plan takes a group out of an approved wave "only if the weekend was missed or isn't allowed for it, or the group has since been tied to an outsider", and none of those is true of `a.db`.
- *What it did:* it emptied the wave, and left `a.db` out as `no_room`. That machine has to be booked, approved and prepared again.

### For the owner to decide

Each of these was seen, and could be read as following README.md or NOTES.md. Each could still hurt someone.

1. **Should a machine still hear of a rename once its report leaves out that connection?** Both companies have a `db`, a renames its own to `db-a`, and `a.web`, which calls it, is told so. While it's at home, its next report misses the idle connection. It then moves and is done with `renames: []`, so its next call to `db` would reach the other company's machine.
2. **Should a machine be able to drop a name that another is tied to?** `a.db` claims `db` and `sql`, and `a.web` is tied to `sql`. One report from `a.db` leaves out `sql`, and `a.db` then moves alone, with no bridge. `a.web` is held at home, and `a.db` gets `names_fixed` for putting the name back. So rule 1 guards against the caller's omission, but not the claimant's.
3. **Should a report that's refused hold its machine, or at least show?** `a.web` is verifying, and reports a new alias together with a tie to `a.db`, which is at home. It gets 409 `names_fixed`, and goes on to be done. `GET /machines/a.web` shows neither the tie nor a `problem`.
4. **Should kept connections be able to use up the limits?** A finished machine calls the unclaimed `dc` on 50 ports that differ in each report, as with RPC. After 100 reports it has 5,000 bridges, and every report of a new connection gets 409 `too_many_entries`. Fifty such machines fill their company's limit. Another machine's new tie was then refused, and its other end moved without it.
5. **Should two groups that still share a move get a bridge?** `a.web`'s tie to `a.db` becomes bridgeable after their wave is approved. They're two groups, but they switch in step, and neither the forecast nor `GET /bridges` lists a bridge between them. If one fails, both go back. README.md excuses ends that are in one *move*, and NOTES.md only those in one *group*.
6. **Should correcting `TIME_ZONE` correct the waves already offered?** A wave was offered under the default of UTC, and the service was restarted with `America/Los_Angeles`. The wave kept its times, even when it was offered again. A machine was told to switch at 16:37 local time on the day before, although its `not_before` was the wave's date.
7. **Should a late tie bring back a group that moved last weekend?** `a.db` is done. A week later, `a.web` has switched, and reports a tie to it. Both are on the combined network, yet both are told to go back.
8. **Should readiness ever lapse?** Two tied machines prepare in March for a wave in June. One's key is replaced, and its agent is never heard from again. In June the other is still told to switch.
9. **Should a plan say `no_room` while a wave is empty?** If the only two machines of an approved wave for 50 are tied to each other late, a plan takes both out, and they stay out until someone withdraws an approval or offers another wave. And with three open waves for one machine each, where `a.x` may take the first or second, `a.y` the first or third, and `a.z` only the third, even a fresh plan leaves `a.y` out and the second wave empty.

### What else was tried

None of this found another bug.
- About 8,400 plans over five waves, among random ties, windows, applications, approvals, capacities and failures, judged by a model of NOTES.md written for this review. It disagreed only in cases like bug 2.
- 1,000 fresh plans racing with retirements, reports, windows, applications, and resized or removed waves. Nothing got a 5xx.
- Weekends in 11 time zones, on three starting days, through changes of the clocks and past 2038. They match Python's, except that `America/Havana` is an hour apart in January. The program's zone data is the newer (2026f against 2025b), which may be why.
- One group of 10,000 machines with all 10,000 names renamed, at 253 bytes each. It started in 2 s, went back for a late tie in 0.2 s, and was the same after a restart.
- Paging through 5,000 machines, repeating a plan whose reply is 330 KB, swapping two names by renames, and malformed queries, reports and windows.
- On a simulated clock and disk: being down over a weekend's end, coming up 30 s before it's too late to start, and a full disk at the weekend's end, which delays `go_back` until there's room. Setting the clock back an hour delays a held group's start by up to that hour.

## 2027-01-08, of 3820828

There are two bugs. Neither loses a report or breaks one of the three rules in SPEC.md. Below, a machine claims its label as its name, and a connection is bridgeable unless it's called a tie.

### Bugs, worst first

**1. A plan wipes a company's approval of a wave that gained no machine.**
- *Input:* `a.web` is tied to `a.db`. Offer a wave, plan, and have only company b approve it. `a.web` then reports that connection as bridgeable, and gets a window that avoids the wave's date. Send `POST /plan`.
- *Right answer:* the wave has just `a.db`, and still has b's approval. NOTES.md says "A wave that only loses machines keeps its approvals", and that an approval is for the wave's list of machines.
- *What it did:* the wave has just `a.db`, with a new revision and `approvals: {}`. Nothing in it moves until b notices and approves again.
- It also happens with no window. With two machines whose ties to `a.db` had ended, the wave had the same three machines after the plan, and had lost the approval.

**2. Repeating unchanged reports takes minutes when many machines share names.**
- *Input:* each company has a farm of 1,000 machines that all claim `site0` to `site98`, and 4,000 others that each call 35 of those. That's within the limits. Every agent sends its report, 16 at a time, and then sends the same one again.
- *Right answer:* a few seconds, as for the first round. Nothing has changed, and no machine has left.
- *What it did:* the first round took 4.4 s, and the repeat 81 to 93 s. After a plan, another repeat took 161 s. During the first repeat, an administrator's write took 160 ms in place of 7 ms. Every report was accepted.

### For the owner to decide

Each of these was seen, and follows the ticket, NOTES.md or a limit in the code. Each could still hurt someone.

1. **Should a marked name count as in use?** `a.web` calls a's `nas` and is done, and `b.nas` claims `nas`, so they clash. Company a marks `nas`, and `a.web`'s next report leaves it out. The clash vanishes, and `b.nas` moves as `nas`, although `GET /moved-names` says that a's `nas` is there already. After that, b gets `names_fixed` for renaming it. In the same way, b may rename another host to `nas`.
2. **Should two marked names clash?** Both companies call and mark their own `nas`. Both get 204, both bridges come off, and no clash is listed. They can no longer be one public host, since each company has said that it moved its own.
3. **Should a mark lift a tie?** A machine that's tied to a marked `nas` is booked and told to prepare, but is held by `loose_ties` until the tie is ended. So it stays at home, cut off from the appliance, and the plan's `left_out` doesn't mention it.
4. **Should a mark add bridges?** This is the open question in NOTES.md. Marking `nas` while its caller is at home takes `GET /bridges` from no bridges to one, and the caller's report can't drop it. That's safe, but the ticket says that a marked name's bridges come off.
5. **Should a long `problem` stop a failure from counting?** `ok: false` gets 400 if its `problem` is null or over 1,000 bytes, as a stack trace may be, and the group carries on switching. README.md doesn't give that limit.
6. **Should a retired machine get a bridge?** `a.web` calls `a.db`, both are done, and `a.db` is retired. A bridge to `db` is then listed, and `a.web`'s report can't drop it. Someone has to mark the name or forget the connection.
7. **Should a tie that's first reported after a group is done raise an alarm?** `a.web` is done, and reports a tie to the unclaimed `san`. It gets no `problem`, and a plan doesn't mention it. It shows only in its own report and among the `unknown_hosts` of `GET /groups`.
8. **Should one company be able to send back the other's finished group?** Company b gets 403 for sending back `a.db`. But once its own finished `b.x` reports a tie to it, sending back `b.x` takes `a.db` too.
9. **Should a plan say when it splits an application?** Both of an application's machines are in an approved wave, and one gets a window that avoids it. The next plan moves that one alone to the next weekend, with nothing in `left_out`.

### What else was tried

All of this was on the built program, and found no other bug.
- About 80,000 random actions on eight machines, with kills. The bridges and every forecast matched a model written for this review. No group carried on with a tie out of its wave, no wave was overfilled, no second plan changed anything, and nothing got a 5xx.
- Strangers, agents on administrators' routes, repeated and reused idempotency keys, and 16 callers racing to enroll a label or remove a mark.
- Odd names and labels, such as `fe80::1`, `-`, `.` and 253 bytes, dates in the years 0 and 9999, and control characters in a `problem`.
- A kill among 1,500 writes, which lost none that was answered. A second server on the same data, which is refused. Data behind a link, and data in mid-migration from e72da71 and c3e394e. A journal that's cut in half opens with the first half, and logs its torn end.
- With 10,000 machines: the weekend's end for one group and for 10,000 (on data whose weekend a scratch build had shortened), a failure and a late tie in one group, 10,000 held groups let go at once, removing a full wave, and 250,000 clashes.
- Retiring a finished machine to which 4,999 separate groups under way had all just reported ties gets 422 `over_cpu`, and saves nothing. With 1,199 it takes 0.1 s. That seems too far-fetched to count.
