# Notes

## Rules that must always hold

1. Machines joined by a connection that can't be bridged always move in the same wave. Leaving such a tie out of a report never lets its ends move in different waves, and leaving out a name never takes the last claimant from a tie.
2. No group switches until every member has reported ready.
3. No group starts switching while a name that it claims or calls clashes. So none starts while a name that it claims would be the same, on the combined network, as another host's marked name.
4. No group is told to prepare, or starts switching, unless both companies have approved its wave, and none starts outside that wave's weekend.
5. A bridge stays listed until its last dependent connection has moved.
6. A wave never takes more machines than it has room for.
7. Nobody speaks for someone else: an agent only for its machine, and an administrator only for their company. So only a name's own company marks it as moved, or removes its mark.
8. When a group goes back, every group that has left and is tied to it goes back too.
9. No group starts switching on a weekend that a member's window rules out.
10. A plan never splits a set, books one on a weekend that isn't allowed for it, or overfills a wave.
11. A plan without `fresh`, straight after any other plan, changes nothing.
12. A mark changes no booking, approval, readiness or instruction, and no bridge to any other name. It can hold a group only by a clash.
13. A write that's answered as a success has taken effect, for the machine that sent it.

## Other rules

Machines:
- Both companies' administrators see everything, and either may offer, remove and plan waves. Only its own company changes a machine, its window or its application.
- A machine that hasn't reported is in no group or set, so neither it nor its window holds anything up.
- A machine can't be retired while it's under way. If its agent is dead, replace its bearer key and answer for it.
- A retired machine is taken to be switched off, even if it had moved. Its names are freed, and machines at home lose their bridges to it. Its connections and its window go, and it leaves its application, which goes if that empties it.

What a report keeps:
- A report that's refused counts for nothing. One that's accepted keeps these from the last, though it leaves them out, and `GET /machines/:id` shows them:
  - Each tie, unless that same company, name and port is now reported as bridgeable only.
  - Each connection that depends on a bridge at the time.
  - Every name, if the machine has left. A report that adds a name then gets 409 `names_fixed`.
  - Otherwise, each name that has a tie and no other claimant. The machine's own ties count, as they stand after that report.
- Only an administrator ends a kept connection early, by forgetting it or retiring a machine.
- A report that's over a limit with what it keeps gets 409 `too_many_entries`. If it also adds a name after leaving, it gets `names_fixed` instead, unless it has too many connections.

Names:
- Names are compared without case or a final dot. One company's machines may share a name, and a connection to it reaches them all.
- A name that nobody claims or has marked is taken for a machine that stays on its old network. So a connection to it needs a bridge once the caller leaves.
- A company's name is in use if it's claimed, called or marked. Two names in use clash if they'd be the same on the combined network and at least one is claimed. Two unclaimed names never do, since they may be one public host.
- A rename can't take a name that's in use. If its new name comes into use later, on either company's network, the two can clash.
- A rename can't be undone if two hosts would then share a name, and a machine that claims or calls either has left.
- Both of those limits hold even for unclaimed names, since the service can't tell one public host from two appliances.
- A name can't be renamed while a machine that claims it has left. A rename doesn't wait for callers that have left, and the name's callers and bridges all get the new name.

Marks:
- A marked name that nobody claims counts as moved and verified, in the forecasts too. So a connection to it depends on a bridge just while its caller isn't done, which includes one that's at home or has gone back. A tie to it still holds its caller's group.
- A mark is listed, and keeps its name in use, until it's removed, even if nobody calls the name any more. It's ignored while any machine claims the name.
- Removing a mark may end a clash. It brings back bridges only for the connections that no report has dropped in the meantime.

Windows and applications:
- A window is compared with the days of a wave's date, in the service's time zone.
- The agents of a group that a window holds are still told to prepare, and a group that has started carries on whatever its windows say.
- A window is shown as it was sent. Clearing one that isn't there succeeds, but removing an application that isn't there gets 404.
- An application's ids are listed in order, each once.
- An application isn't a tie: its groups start, go back and get bridges separately.
- A change to a window or an application reaches bookings, approvals and readiness only through the next plan.

Plans:
- A plan adds only to open waves: those that lack an approval, and aren't too late to start.
- It takes a group out of an approved wave only if the weekend was missed or isn't allowed for it, or the group has since been tied to an outsider, which is any machine that wasn't booked in that same move. If a move has become several groups, because a tie has ended, a window or a tie to an outsider takes out only its own machine's group.
- Groups that have started, or that stay in an approved wave, are left alone. The others form sets: those that share an application, directly or through each other, are one set.
- A group that's left out as `tied_to_moved_machine` is in no set, so it doesn't hold back the rest of its application.
- A set's choices are the open waves that are allowed for all its machines. It can stay where it is only if it's booked whole in one of those.
- The other sets fill the room that's left, those with fewer choices first. They fill the earliest waves first, begin an empty one with the largest set that fits, and prefer sets that are connected to those already there. A plan doesn't promise the fewest waves or bridges.
- A set that fits nowhere takes the room of sets with more choices, in the wave where that displaces the fewest machines, or the earliest such. There, every set that still fits stays: those with the fewest choices first, and then the largest. The rest are placed again.
- So a set is left out only if none of its choices would hold it even without the sets that have more. Its reason is `no_weekend` if there are open waves but it has no choices, and otherwise `no_room`.

Waves:
- Approval is per wave, for its list of machines as it stood when the administrator read it.
- A wave that only loses machines keeps its approvals. README.md's limits have the one case where it doesn't.
- Withdrawing an approval stops the groups that haven't started. Those under way go on, and agents that were ready stay ready, unless they take that back.

Moves:
- The groups in a wave start independently, each within a minute of its last hold being lifted.
- An agent has to prepare again if its setup changes, even if it then changes back.
- A group goes back if it isn't verified when the weekend ends.
- An administrator may send a group back on any day, if it has one of their company's machines.
- A group that has gone back is in no wave until the next plan, and needs approving again.

Ties that are reported late:
- Agents are believed about ties, even against the other company's finished group.
- For a caller, a tie's other end is all the name's claimants, and for a claimant it's the caller. For rule 8, all the machines that claim a tied name, or are tied to it, count as tied to each other.
- A group that's switching or verifying goes back as soon as it has a torn tie. Groups of one wave that are tied after both have started carry on, and don't wait for each other.
- A tie first reported after a group is done doesn't by itself send that group back. An end that's at home is held, and an administrator decides whether to send the group back or have the tie forgotten.
- A machine that's sent back only because a tied group went back gets a `problem` that says so. It names a machine of the group that set it off, however long the chain of ties: one with a problem of its own, if there is one. One that was itself late at the weekend's end is told that instead.

Bridges:
- A bridge is listed from when one end of a connection starts to switch until both ends are verified, or both are back.
- A move gets no bridges within itself, even if it has become several groups because a tie has ended.
