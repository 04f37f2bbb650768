# Reviews

## 2027-01-08, of 3820828

There are two bugs. Neither loses a report or breaks one of the three rules in SPEC.md. Below, a machine claims its label as its name, and a connection is bridgeable unless it's called a tie.

### Bugs, worst first

**1. A plan wipes a company's approval of a wave that gained no machine.**
- *Input:* `a.web` is tied to `a.db`. Offer a wave, plan, and have only company b approve it. `a.web` then reports that connection as bridgeable, and gets a window that avoids the wave's date. Send `POST /plan`.
- *Right answer:* the wave has just `a.db`, and still has b's approval. NOTES.md says "A wave that only loses machines keeps its approvals", and that an approval is for the wave's list of machines.
- *What it did:* the wave has just `a.db`, with a new revision and `approvals: {}`. Nothing in it moves until b notices and approves again.
- It also happens with no window. With two machines whose ties to `a.db` had ended, the wave had the same three machines after the plan, and had lost the approval.

**2. Repeating unchanged reports takes minutes when many machines share names.**
- *Input:* each company has a farm of 1,000 machines that all claim `site0` to `site98`, and 4,000 others that each call 35 of those. That's within the limits. Every agent sends its report, 16 at a time, and then sends the same one again.
- *Right answer:* a few seconds, as for the first round. Nothing has changed, and no machine has left.
- *What it did:* the first round took 4.4 s, and the repeat 81 to 93 s. After a plan, another repeat took 161 s. During the first repeat, an administrator's write took 160 ms in place of 7 ms. Every report was accepted.

### For the owner to decide

Each of these was seen, and follows the ticket, NOTES.md or a limit in the code. Each could still hurt someone.

1. **Should a marked name count as in use?** `a.web` calls a's `nas` and is done, and `b.nas` claims `nas`, so they clash. Company a marks `nas`, and `a.web`'s next report leaves it out. The clash vanishes, and `b.nas` moves as `nas`, although `GET /moved-names` says that a's `nas` is there already. After that, b gets `names_fixed` for renaming it. In the same way, b may rename another host to `nas`.
2. **Should two marked names clash?** Both companies call and mark their own `nas`. Both get 204, both bridges come off, and no clash is listed. They can no longer be one public host, since each company has said that it moved its own.
3. **Should a mark lift a tie?** A machine that's tied to a marked `nas` is booked and told to prepare, but is held by `loose_ties` until the tie is ended. So it stays at home, cut off from the appliance, and the plan's `left_out` doesn't mention it.
4. **Should a mark add bridges?** This is the open question in NOTES.md. Marking `nas` while its caller is at home takes `GET /bridges` from no bridges to one, and the caller's report can't drop it. That's safe, but the ticket says that a marked name's bridges come off.
5. **Should a long `problem` stop a failure from counting?** `ok: false` gets 400 if its `problem` is null or over 1,000 bytes, as a stack trace may be, and the group carries on switching. README.md doesn't give that limit.
6. **Should a retired machine get a bridge?** `a.web` calls `a.db`, both are done, and `a.db` is retired. A bridge to `db` is then listed, and `a.web`'s report can't drop it. Someone has to mark the name or forget the connection.
7. **Should a tie that's first reported after a group is done raise an alarm?** `a.web` is done, and reports a tie to the unclaimed `san`. It gets no `problem`, and a plan doesn't mention it. It shows only in its own report and among the `unknown_hosts` of `GET /groups`.
8. **Should one company be able to send back the other's finished group?** Company b gets 403 for sending back `a.db`. But once its own finished `b.x` reports a tie to it, sending back `b.x` takes `a.db` too.
9. **Should a plan say when it splits an application?** Both of an application's machines are in an approved wave, and one gets a window that avoids it. The next plan moves that one alone to the next weekend, with nothing in `left_out`.

### What else was tried

All of this was on the built program, and found no other bug.
- About 80,000 random actions on eight machines, with kills. The bridges and every forecast matched a model written for this review. No group carried on with a tie out of its wave, no wave was overfilled, no second plan changed anything, and nothing got a 5xx.
- Strangers, agents on administrators' routes, repeated and reused idempotency keys, and 16 callers racing to enroll a label or remove a mark.
- Odd names and labels, such as `fe80::1`, `-`, `.` and 253 bytes, dates in the years 0 and 9999, and control characters in a `problem`.
- A kill among 1,500 writes, which lost none that was answered. A second server on the same data, which is refused. Data behind a link, and data in mid-migration from e72da71 and c3e394e. A journal that's cut in half opens with the first half, and logs its torn end.
- With 10,000 machines: the weekend's end for one group and for 10,000 (on data whose weekend a scratch build had shortened), a failure and a late tie in one group, 10,000 held groups let go at once, removing a full wave, and 250,000 clashes.
- Retiring a finished machine to which 4,999 separate groups under way had all just reported ties gets 422 `over_cpu`, and saves nothing. With 1,199 it takes 0.1 s. That seems too far-fetched to count.
