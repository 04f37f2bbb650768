# Notes

## Open questions

None.

## Rules that must always hold

1. Machines joined by a connection that can't be bridged always move in the same wave. Leaving such a tie out of a report never lets its ends move in different waves.
2. No group switches until every member has reported ready.
3. No group starts switching while a name that it claims or calls clashes.
4. No group is told to prepare, or starts switching, unless both companies have approved its wave, and none starts outside that wave's weekend.
5. A bridge stays listed until its last dependent connection has moved.
6. A wave never takes more machines than it has room for.
7. Nobody speaks for someone else: an agent only for its machine, and an administrator only for their company.
8. When a group goes back, every group that has left and is tied to it goes back too.
9. No group starts switching on a weekend that a member's window rules out.
10. A plan never splits a set, books one on a weekend that isn't allowed for it, or overfills a wave.
11. A plan without `fresh`, straight after any other plan, changes nothing.
12. Only a name's own company marks it as moved, or removes its mark.
13. A mark changes no booking, approval, readiness or instruction, and no bridge to any other name. It does keep its name in use, so a group may be held by a clash until the mark is removed.
14. Leaving a name out of a report never takes the last claimant from a tie.
15. A write that's answered as a success has taken effect, for the machine that sent it.
16. No group starts switching while a name that it claims would be the same, on the combined network, as another host's marked name.

## Other rules

Machines and names:
- Both companies' administrators see everything, and either may offer, remove and plan waves. Only its own company changes a machine, its window or its application.
- A machine that hasn't reported is in no group, and holds nothing up. A report that's refused counts for nothing.
- Names are compared without case or a final dot. One company's machines may share a name, and a connection to it reaches them all.
- A name that nobody claims is taken for a machine that stays on its old network, so a connection to it needs a bridge once the caller leaves, unless the name is marked as moved. A tie to it holds the caller's group, marked or not.
- A company's name is in use if any machine claims or calls it, or it's marked as moved. Two names in use clash if they'd be the same on the combined network and at least one is claimed. Two unclaimed names don't, even if both are marked, since they may be one public host. A clash holds the names' callers as well as their claimants.
- A company may rename any name of its own that's in use, even one that's only called or marked. That name's callers and bridges get the new name.
- A rename can't take a name that's in use. If its new name comes into use later, on either company's network, the two can clash.
- A rename can't be undone if two hosts would then share a name, and a machine that claims or calls either has left.
- Those two rules hold even for names that are only called or marked, since the service can't tell one public host from two appliances. So if both companies call a public host and one renames it by mistake, that can't be undone while a caller of either has left.
- Once a machine has been told to switch, its names can't be changed or renamed unless it goes back: a report that leaves some out is accepted and keeps them all, and one that adds a name is refused. A name that it calls can still be renamed, and a rename doesn't wait for callers that have left. So agents keep polling after `done`, and apply `renames`.
- A machine can't be retired while it's under way. If its agent is dead, replace its key and answer for it.
- A retired machine is switched off, even if it had moved. Its names are freed, and machines at home lose their bridges to it. Its window goes, and it leaves its application, which goes if that empties it.
- A newly enrolled machine inherits no idempotency keys from a retired one with its label. Replacing a machine's key doesn't make it a new machine, so its idempotency keys stand.

Windows and applications:
- A weekend is allowed for a machine if both of its days are within `not_before` and `not_after`, inclusive, and neither is in `avoid`. The days are those of the wave's date, in the service's time zone.
- A group is held on a weekend that isn't allowed for every member. Its agents are still told to prepare, and a group that has started carries on.
- A window is shown as it was sent. Clearing one that isn't there succeeds, but removing an application that isn't there gets 404.
- A machine is in at most one application, which is its own company's. An application's ids are listed in order, each once.
- An application isn't a tie: its groups start, go back and get bridges separately.
- Changing a window or an application changes no booking, approval or readiness until the next plan.

Ties:
- Agents are believed about ties, even against the other company's finished group.
- A reported tie stays until an administrator forgets it, its caller is retired, or its caller reports that same company, name and port as bridgeable only. A forgotten tie returns if it's reported again.
- A name's only claimant keeps it, though its report leaves it out, while there's a tie to it. Once there's no tie, or another claimant, its next report can drop it. The machine's own ties count, as they stand after that report.
- A name, a tie or a bridged connection that's kept shows in `GET /machines/:id`, and counts toward the limits.
- A tie first reported after a group is done doesn't by itself send that group back. An end that's at home is held, and an administrator decides whether to send the group back or have the tie forgotten.

Plans:
- A plan adds only to open waves: those that lack an approval, and aren't too late to start.
- It takes a group out of an approved wave only if the weekend was missed or isn't allowed for it, or the group has since been tied to an outsider, which is any machine that wasn't booked in that same move. If a move has become several groups, because a tie has ended, a window or a tie to an outsider takes out only its own machine's group.
- Groups that have started, or that stay in an approved wave, are left alone. The others form sets: those that share an application, directly or through each other, are one set. A machine that hasn't reported is in no set, so its window doesn't count yet.
- A group that's left out as `tied_to_moved_machine` is in no set, so it doesn't hold back the rest of its application.
- A set is booked whole in one of its choices, which are the open waves that are allowed for all its machines, or is left out whole.
- A set that's booked whole in one of its choices stays there, unless one with fewer choices needs its room. With `fresh`, a plan ignores where sets are booked.
- The other sets fill the room that's left, those with fewer choices first. They fill the earliest waves first, begin an empty one with the largest set that fits, and prefer sets that are connected to those already there. A plan doesn't promise the fewest waves or bridges.
- A set that fits nowhere takes the room of sets with more choices, in the wave where that displaces the fewest machines, or the earliest such. There, every set that still fits stays: those with the fewest choices first, and then the largest. The rest are placed again.
- So a set is left out only if none of its choices would hold it even without the sets that have more. Its reason is `no_weekend` if there are open waves but it has no choices, and otherwise `no_room`.

Waves:
- Approval is per wave, for its list of machines as it stood when the administrator read it.
- A wave that only loses machines keeps its approvals. README.md's limits have the one case where it doesn't.
- Withdrawing an approval stops the groups that haven't started. Those under way go on, and agents that were ready stay ready.

Moves:
- The groups in a wave start independently, each within a minute of its last hold being lifted. None starts in the weekend's last two hours.
- An agent takes back that it's ready by answering `ok: false`, even while an approval is withdrawn. It has to prepare again if its names, or the renames of those that it calls, change, even if they then change back.
- A group starts only if all the ends of its ties are in it.
- A group goes back if a member fails to switch or verify, or if it isn't verified when the weekend ends.
- A group that's switching or verifying goes back as soon as a tie leads out of it, unless every machine at the tie's other end is switching, verifying or done in the same wave. Such groups don't wait for each other. For a caller, the other end is all the name's claimants, and for a claimant it's the caller.
- It also goes back if it's tied to a name that nobody claims, even one whose machine was done and has just been retired.
- For rule 8, all the machines that claim a tied name, or are tied to it, count as tied to each other.
- A machine that's sent back only because a tied group went back gets a `problem` that says so. It names a machine of the group that set it off, however long the chain of ties: one with a problem of its own, if there is one. One that was itself late at the weekend's end is told that instead.
- An administrator may send a group back on any day, if it has one of their company's machines.
- A group that has gone back is in no wave until the next plan, and needs approving again.

Bridges:
- A bridge is one port of one name. It's listed from when one end of a connection starts to switch until both ends are verified, or both are back.
- A group gets no bridges within itself.
- A report replaces the one before, except that it can't leave out a tie or a name that's kept, or drop a connection that depends on a bridge. Only an administrator ends the latter early, by forgetting the connection or retiring a machine.

Names that are moved by hand:
- A company may mark a name of its own that's called but not claimed, by its name on the old network. It may be marked again even if nobody calls it any more, but not once it's claimed.
- A marked name counts as moved and verified, in the forecasts too. So a connection to it depends on a bridge just while its caller isn't done, which includes one that's at home or has gone back.
- A mark stays, is listed and keeps its name in use until it's removed, so removing one may end a clash. It's ignored while any machine claims the name.
- Removing a mark doesn't bring back a connection that a report has dropped in the meantime.
