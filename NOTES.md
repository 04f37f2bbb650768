# Notes

## Open questions

- **Who knows that a connection can't be bridged?** The spec doesn't say. Here the agent says so, for each connection that it reports.
- **What if such a connection is first reported after one of its ends has moved?** A group that's still under way goes back, and takes the other end with it if that has left too, even in the same wave or weeks ago. If one end has been verified and the other is at home, the service holds the one at home, and shows why. An administrator then sends the moved end back so that both travel together, or the agent stops reporting the connection. Letting the late machine finish or follow by itself would be less work, but could break rule 1.
- **Does a clash hold up only the machines that claim the name?** Here it also holds up those that call it, since they could reach the wrong company's machine.
- **What do the administrators approve?** Here it's one wave at a time, as its list of machines stood when they read it.

## Rules that must always hold

1. Machines joined by a connection that can't be bridged always move in the same wave.
2. No group switches until every member has reported ready.
3. No group switches until its name clashes are settled.
4. No group is told to prepare, or starts switching, unless both companies have approved its wave, and none starts outside that wave's weekend.
5. A bridge stays listed until its last dependent connection has moved.
6. A wave never takes more machines than it has room for.
7. Nobody speaks for someone else: an agent only for its machine, and an administrator only for their company.

## Other rules

Machines and names:
- Both companies' administrators see everything, and either may offer, remove and plan waves. Only its own company changes a machine.
- A machine that hasn't reported is in no group, and holds nothing up.
- Names are compared without case or a final dot. One company's machines may share a name, and a connection to it reaches them all.
- A name that nobody claims is taken for a machine that stays on its old network. A connection to it needs a bridge once the caller leaves, and a tie to it holds the caller's group.
- A rename can't take a name that's in use. If its new name is claimed later, by either company, that's a clash.
- Once a machine has been told to switch, its names can't be changed or renamed unless it goes back. A name that it calls still can be, so an agent should keep applying `renames` after `done`.
- A machine can't be retired while it's under way. If its agent is dead, replace its key and answer for it.

Waves:
- A plan fills the earliest waves first, begins each with the largest group that fits, and prefers groups that are connected to those already there. It doesn't promise the fewest waves or bridges.
- A plan adds nothing to a wave that both companies have approved. It takes a group out of one only if the weekend was missed or the group has since been tied to an outsider.
- A wave that only loses machines keeps its approvals.
- Withdrawing an approval stops the groups that haven't started. Those under way go on, and agents that were ready stay ready.

Moves:
- The groups in a wave start independently, each within a minute of its last hold being lifted. None starts in the weekend's last two hours.
- An agent takes back that it's ready by answering `ok: false`. It has to prepare again if its names, or the renames of those that it calls, change.
- A group goes back if a member fails to switch or verify, if it isn't verified when the weekend ends, or if a tie leads out of it when its last member verifies, even to a name that nobody claims. Any group that has left and is tied to it goes back too. All the machines that claim a tied name, or are tied to it, count as tied to each other.
- An administrator may send a group back on any day, if it has one of their company's machines.
- A group that has gone back is in no wave until the next plan, and needs approving again.

Bridges:
- A bridge is one port of one name. It's listed from when one end of a connection starts to switch until both ends are verified, or both are back.
- A report replaces the one before, except that it can't drop a connection that depends on a bridge. Only an administrator ends that early, by forgetting the connection or retiring a machine.
