# Notes

## Open questions

- **Who knows that a connection can't be bridged?** The spec doesn't say. Here the agent says so, for each connection that it reports, and is believed. So one false tie can hold or send back the other company's group, even one that's done. The alternative is for that company to confirm the tie.
- **Should a machine whose report is missing hold up a wave?** Here one that hasn't reported holds nothing up, and a report that's refused, as for `names_fixed` or `too_many_entries`, counts for nothing. So their ties and names go unseen.
- **Is a retired machine always switched off?** Here it's taken to be, even if it has moved, so its names are freed and machines at home lose their bridges to it. Retiring could instead be refused while others call it.
- **Do agents keep polling after `done`?** Here they must. A name that a machine calls can be renamed after it has left, and the other company's machine can then switch under the old name, without waiting for that caller. Refusing such a rename would mean sending the caller back to settle a late clash.
- **Does a group need bridges within itself?** Here it gets none, even if one member takes hours to switch, or is stuck going back.
- **What if such a connection is first reported after one of its ends has moved?** A group that's still under way goes back at once unless the other end has left in the same wave, and takes that end with it if it left in another. If one end has been verified and the other is at home, the service holds the one at home, and shows why. An administrator then sends the moved end back so that both travel together, or forgets the connection. Letting the late machine finish or follow by itself would be less work, but could break rule 1.
- **Does a clash hold up only the machines that claim the name?** Here it also holds up those that call it, since they could reach the wrong company's machine.
- **What do the administrators approve?** Here it's one wave at a time, as its list of machines stood when they read it.

## Rules that must always hold

1. Machines joined by a connection that can't be bridged always move in the same wave. Leaving such a tie out of a report never lets its ends move in different waves.
2. No group switches until every member has reported ready.
3. No group starts switching while a name that it claims or calls clashes.
4. No group is told to prepare, or starts switching, unless both companies have approved its wave, and none starts outside that wave's weekend.
5. A bridge stays listed until its last dependent connection has moved.
6. A wave never takes more machines than it has room for.
7. Nobody speaks for someone else: an agent only for its machine, and an administrator only for their company.
8. When a group goes back, every group that has left and is tied to it goes back too.

## Other rules

Machines and names:
- Both companies' administrators see everything, and either may offer, remove and plan waves. Only its own company changes a machine.
- A machine that hasn't reported is in no group.
- Names are compared without case or a final dot. One company's machines may share a name, and a connection to it reaches them all.
- A name that nobody claims is taken for a machine that stays on its old network. A connection to it needs a bridge once the caller leaves, and a tie to it holds the caller's group.
- A company's name is in use if any machine claims or calls it. Two names in use clash if they'd be the same on the combined network and at least one is claimed. Two that are only called, such as a public host, don't.
- A company may rename any name of its own that's in use, even one that's only called. That name's callers and bridges get the new name.
- A rename can't take a name that's in use. If its new name comes into use later, on either company's network, the two can clash.
- A rename can't be undone if two hosts would then share a name, and a machine that claims or calls either has left.
- Once a machine has been told to switch, its names can't be changed or renamed unless it goes back. A name that it calls still can be, so an agent should keep applying `renames` after `done`.
- A machine can't be retired while it's under way. If its agent is dead, replace its key and answer for it.

Ties:
- A reported tie stays until an administrator forgets it, its caller is retired, or its caller reports that same company, name and port as bridgeable only. A forgotten tie returns if it's reported again.
- A tie or a bridged connection that's kept shows in `GET /machines/:id`, and counts toward the limits.

Waves:
- A plan fills the earliest waves first, begins each with the largest group that fits, and prefers groups that are connected to those already there. It doesn't promise the fewest waves or bridges.
- A plan adds nothing to a wave that both companies have approved. It takes a group out of one only if the weekend was missed or the group has since been tied to an outsider.
- A wave that only loses machines keeps its approvals.
- Withdrawing an approval stops the groups that haven't started. Those under way go on, and agents that were ready stay ready.

Moves:
- The groups in a wave start independently, each within a minute of its last hold being lifted. None starts in the weekend's last two hours.
- An agent takes back that it's ready by answering `ok: false`, even while an approval is withdrawn. It has to prepare again if its names, or the renames of those that it calls, change, even if they then change back.
- A group starts only if all the ends of its ties are in it.
- A group goes back if a member fails to switch or verify, or if it isn't verified when the weekend ends.
- A group that's switching or verifying goes back as soon as a tie leads out of it, unless every machine at the tie's other end is switching, verifying or done in the same wave. Such groups don't wait for each other. For a caller, the other end is all the name's claimants, and for a claimant it's the caller.
- It also goes back if it's tied to a name that nobody claims, even one whose machine was done and has just been retired.
- For rule 8, all the machines that claim a tied name, or are tied to it, count as tied to each other.
- A machine that's sent back only because a tied group went back gets a `problem` that says so. It names a machine of the group that set it off, however long the chain of ties: one with a problem of its own, if there is one.
- An administrator may send a group back on any day, if it has one of their company's machines.
- A group that has gone back is in no wave until the next plan, and needs approving again.

Bridges:
- A bridge is one port of one name. It's listed from when one end of a connection starts to switch until both ends are verified, or both are back.
- A report replaces the one before, except that it can't leave out a tie, or drop a connection that depends on a bridge. Only an administrator ends the latter early, by forgetting the connection or retiring a machine.
