# Notes

## Open questions

- **Who knows that a connection can't be bridged?** The spec doesn't say. Here the agent says so, for each connection that it reports.
- **What if such a connection is first reported after one of its ends has moved?** A group that's still under way goes back. If it has been verified, the service holds the end that hasn't moved, and shows why. An administrator then sends the moved end back so that both travel together, or the agent stops reporting the connection. Letting the late machine follow by itself would be less work, but would break rule 1.
- **Does a clash hold up only the machines that claim the name?** Here it also holds up those that call it, since they could reach the wrong company's machine.
- **What do the administrators approve?** Here it's one wave at a time, as its list of machines stood when they read it.

## Rules that must always hold

1. Machines joined by a connection that can't be bridged always move in the same wave.
2. No group switches until every member has reported ready.
3. No group switches until its name clashes are settled.
4. No machine is told to prepare or to start switching unless both companies have approved its wave, and none starts outside that wave's weekend.
5. A bridge stays listed until its last dependent connection has moved.
6. A wave never takes more machines than it has room for.
7. Nobody speaks for someone else: an agent only for its machine, and an administrator only for their company.
