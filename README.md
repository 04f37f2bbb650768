# Merger Migration Move Groups

An HTTP service that groups two merging companies' servers by the connections they report, then tells each when to switch to the combined network.

Machines joined by a connection that can't be bridged, called a *tie*, form a *group*. A group's place in a weekend *wave* is a *move*. Its members prepare, switch and verify in step, and all go back if one fails.

A company can give a machine a *window*, which says on which weekends it may move, and can list machines as an *application*, whose groups are planned for one weekend as a *set*. A plan leaves what's booked where it is, unless a set with fewer weekends to choose from needs the room.

Storage and appliances have no agent, so once one has been moved by hand, its company *marks* its name. Its bridges then go as soon as their callers are done, and the name stays in use until the mark is removed. NOTES.md has the finer rules.

## Running it

    stet build
    COMPANY_A_ADMINS=ann:change-this-token-of-ann COMPANY_B_ADMINS=bo:change-this-token-of-bo tmp/main

| Setting | Meaning |
|-|-|
| `COMPANY_A_ADMINS`, `COMPANY_B_ADMINS` | Required. Each company's administrators, as `name:token` pairs with commas between |
| `TIME_ZONE`, `WEEKEND_STARTS` | A weekend is two days from midnight on this day in this zone. The defaults are `UTC` and `saturday` |
| `HOST`, `PORT`, `DATA` | Where it listens and keeps its data. The defaults are 127.0.0.1, 8080 and data/ |

Data from before windows, applications or marks is upgraded when it's opened, and the earlier release can't open it afterward.

It speaks plain HTTP, so put it behind a TLS proxy that both old networks and the combined one can reach.

## A first wave

    api() { curl -sS -H "authorization: Bearer $1" -H 'content-type: application/json' -X "$2" "127.0.0.1:8080$3" ${4:+-d "$4"}; echo; }
    field() { python3 -c "import json, sys; print(json.load(sys.stdin)['$1'])"; }
    ann=change-this-token-of-ann bo=change-this-token-of-bo wave=/waves/$(date -d 'next saturday' +%F)

    # Each company enrolls its machines, and their agents report.
    db_a=$(api $ann POST /machines '{"label":"db"}' | field key)
    db_b=$(api $bo POST /machines '{"label":"db"}' | field key)
    api $db_a PUT /agent/report '{"names":["db"],"connections":[{"to":"ldap","port":636,"bridgeable":true}]}'
    api $db_b PUT /agent/report '{"names":["DB."],"connections":[]}'

    # Company b gives way on the name that both claim.
    api $bo GET /clashes
    api $bo PUT /renames/db '{"to":"db-b"}'

    # Offer a weekend, fill it, see what bridges it needs, and approve it.
    api $ann PUT $wave '{"capacity":50}'
    api $ann POST /plan
    api $ann GET $wave/bridges
    revision=$(api $ann GET $wave | field revision)
    for admin in $ann $bo; do api $admin PUT $wave/approval '{"revision":"'$revision'"}'; done

    # An agent is told to prepare, and says that it's ready. On Saturday it will be told to switch.
    id=$(api $db_b GET /agent/instruction | field id)
    api $db_b POST /agent/result '{"instruction":"'$id'","ok":true}'
    api $ann GET $wave

## Routes

Every caller sends a bearer token. A refusal is `{"error": code, "message": text}`. A write may carry an `idempotency-key` header, and is then safe to repeat for a day. An agent's key is never shown again, so a repeat of a write that issued one gets 409 `already_done`. A newly enrolled machine inherits no idempotency keys.

Each idempotency key stays in memory for that day, at about 165 bytes. If 10,000 agents each sent one a minute, that would be about 2.4 GB. An agent needs none, since both of its writes are safe to repeat without one:
- `PUT /agent/report` stores the same report again. Like any report, it brings back a connection that was forgotten in between.
- `POST /agent/result` records the same answer again, or gets 409 `stale_instruction` if the group has moved on. It never counts for a later step.

Repeat only the latest write, before polling again. An older report would replace a newer one, and an older `ok` would undo taking back that the machine is ready.

| For an agent | |
|-|-|
| `PUT /agent/report` | `{names, connections: [{to, port, bridgeable, company?}]}`. `company` is `a` or `b`, for a name on the other company's network. Names are always those of the old networks, even after a switch. A tie that's left out is kept, unless it's now sent as bridgeable. A name that's left out is kept if the machine has left, or if it has a tie and no other claimant |
| `GET /agent/instruction` | Poll this. `action` is `wait`, `prepare`, `switch`, `verify`, `go_back` or `done`. `names` are the machine's names on the combined network, and `renames` covers those that it claims or calls |
| `POST /agent/result` | `{instruction, ok, problem?}`, quoting the instruction's `id`. A null `problem` is the same as none, and a long one is cut to the whole characters that fit in 1,000 bytes. On 409 `stale_instruction`, poll again |

| For an administrator | |
|-|-|
| `POST /machines` | Enrolls `{label}`, and returns its `id` and, just once, its agent's `key` |
| `GET /machines`, `GET /machines/:id` | The list, in pages by `from` and `limit`, and one machine with its report, `window` and last problem |
| `POST /machines/:id/key`, `DELETE /machines/:id` | Replaces its key, or retires it |
| `POST /machines/:id/forget` | Drops one connection, written as in a report, even if it's a tie or is bridged |
| `PUT /machines/:id/window`, `DELETE /machines/:id/window` | Replaces its window with `{not_before?, not_after?, avoid?}`, or clears it. A weekend is allowed if both of its days are within the two dates, inclusive, and neither is in the list `avoid` |
| `PUT /applications/:name`, `DELETE /applications/:name` | Makes your company's `{machines}` an application, or removes it. The name is written like a label. A machine that's in another gets 409 `in_application` |
| `GET /applications` | Both companies' applications |
| `GET /groups` | The groups, and the names that they call but nobody claims |
| `GET /clashes`, `GET /renames` | The clashes that aren't settled, and the renames. A side that nobody claims has empty `machines` |
| `PUT /renames/:name`, `DELETE /renames/:name` | Gives a name of your company's that's claimed, called or marked a new one, `{to}`, or undoes that |
| `PUT /waves/:date`, `DELETE /waves/:date` | Offers the weekend that begins that day for `{capacity}` machines, or removes it |
| `POST /plan` | Fills the waves, and says which changed, and which sets were left out: for `no_room`, `no_weekend` or being `tied_to_moved_machine`. `?fresh=true` ignores where sets are now booked. On 409 `try_again`, send it again |
| `GET /waves`, `GET /waves/:date` | The waves, and one wave's moves, each with its phase and what holds it. `outside_window` lists the members whose windows rule the weekend out |
| `PUT /waves/:date/approval`, `DELETE /waves/:date/approval` | Gives your company's approval of `{revision}`, or withdraws it |
| `GET /bridges`, `GET /waves/:date/bridges` | The bridges needed now, and those needed `during` and `after` a wave |
| `PUT /moved-names/:name`, `DELETE /moved-names/:name` | Marks a name of your company's as moved by hand, or removes the mark. Use its name on the old network. One that isn't in use gets 404, and one that a machine claims gets 409 `name_claimed`. A caller that isn't done needs a bridge to a marked name, so look at `GET /bridges` before taking any down |
| `GET /moved-names` | Both companies' marks, by company and then by name |
| `POST /moves/:id/go-back` | Sends back a group that has started or finished moving |

`GET /healthz` needs no token.

## Limits

- Each company may have 5,000 machines, with 250,000 names and connections among them. One report may have 100 names and 5,000 connections, a window may avoid 100 dates, and there may be 1,000 waves. Names and connections that are kept count too.
- A result's body may be 65,536 bytes. A larger one gets 413 and doesn't count, even if it's a failure.
- A name or connection that isn't kept is forgotten when a report leaves it out, along with that machine's notice of its rename. So agents should report idle ones too.
- A refused report shows nowhere, so an agent must raise its own alarm.
- A wave keeps the times that it was first offered with, even if `TIME_ZONE` changes.
- A wave that only one company has approved loses that approval if a plan regroups its machines, as after a tie has ended, even though it gains none.
- Reports after a machine's first are slow if it calls names that many machines share, and other writes wait for them. With 1,000 claimants to each name, a round of 10,000 unchanged reports takes one to three minutes.
- A machine that was enrolled again, and has reported, under an earlier release may still have its predecessor's idempotency keys for the rest of their day.

## What's proved, and what isn't

The numbers are those of the rules in NOTES.md. The proofs hold for any stored data, take the store's word for its tables and indexes, and say nothing of a call that panics, which saves nothing. They go by what the agents have reported, so none covers a tie that's first reported after a group is done. Nor does any protect a name that isn't claimed, called or marked: another host may take it.

**Proved for every route and job** (`keeps_rule` in src/rules.stet), and checked on every change too:
- A group starts only if all of these hold:
  - Every machine that it's tied to is in it, and it has no tie to a name that nobody claims (1).
  - Every member is recorded as ready for its present *setup*, which is the `names` and `renames` in its instruction (2).
  - No name that a member claims or calls clashes (3).
  - No name that a member claims would be the same, on the combined network, as another host's marked name (16).
  - Both companies' approvals are recorded, and it's the wave's weekend, with over two hours left (4).
  - Every member's window allows both the wave's date and the next day (9).
- No change to a machine's report, short of retiring the machine, takes the last claimant from a name that has a tie (14).
- A group is declared done only if every machine at the other end of one of its ties is switching, verifying or done in the same wave, and none of those ties is to a name that nobody claims (1).
- No machine joins a group that has started, or a wave that still has an approval (1 to 4).
- A machine that has left keeps its names, and they can't be renamed, until it's back or retired (3).
- No rename, and no undoing of one, gives two hosts that are in use the same name once a machine that claims or calls either has left (3). The change tests its own result for this, so it's checked on every call. A report can still bring that about, as NOTES.md says.
- A change that adds or removes a mark changes nothing else that's stored, so no booking, approval or readiness (13).

**Proved of the function that decides it.** That the routes and jobs call these functions when they should, with the right machine, name and time, and send their answers, is only tested.
- *Reports* (src/reports.stet). An accepted report is stored with every name and connection that was sent. An earlier tie ends if the report sends that connection as bridgeable only, and otherwise stays (1). An earlier name that's left out stays just if the machine has left, or the name has a tie and no other claimant (14).
- *Late ties* (src/reports.stet, src/machines.stet, src/gate.stet). Call a tie *torn* if it joins a group to a name that nobody claims, or to a machine that isn't switching, verifying or done in its wave. If a report gives a torn tie to a group that's switching or verifying, and that had none, the group goes back (1). So does one that's tied to a name whose last claimant is retired. The groups that are picked for this all have a torn tie. That nothing else can give a group one is only tested.
- *Instructions* (src/instructions.stet). An agent is told to prepare just when it isn't ready, its group hasn't started, both companies have approved its wave, and it isn't too late to start. Once it's ready, it has an instruction by which to take that back until its group starts (2). It's told to switch, verify or go back just when its group is at that step and it hasn't confirmed it, though never to switch or verify after the weekend. It's told `done` just when its group is. So `switch` goes only to a machine whose group met the conditions for starting. Its setup has its names on the combined network, and every rename of a name that it claims or calls.
- *Answers* (src/agents.stet). An answer is accepted just when it quotes the present instruction's `id`. One to `prepare` makes the machine ready only if it says `ok`, and a failure to switch or verify sends the group back. It's only tested that each step has a different `id`, so that a late answer can't count for the next step, and that other answers are recorded as they were given, such as a failure to go back.
- *Starting* (src/gate.stet, src/moves.stet). When the service checks a waiting group, the group starts if it meets all of the conditions above. If it's ready but held, its next check is set for within a minute or for the start of its weekend, unless it's too late.
- *Moving on* (src/moves.stet). Once all of a group's members are ready, it's due to be checked at once, unless a check is already set. Once all have switched, it verifies. Once all have verified, it's done, or goes back if it has a torn tie.
- *Going back* (src/moves.stet, src/recall.stet). Sending a group back also sends back every group that has left and is tied to it, and so on down the chain (1, 8). Each machine that follows it back gets a `problem` that names a machine of the first group, though a reason of its own may then replace that. That no other group goes back is only tested.
- *Bridges* (src/bridges.stet, src/reports.stet). The present list has every reported, bridgeable connection whose ends are apart, and no others (5). Ends are apart unless they're both at home, both moved and verified, or in one move, and a name that nobody claims is at home, or moved and verified if it's marked. An agent's next report keeps such a connection. An administrator can still end one, as NOTES.md says. A bridge's `combined_name` is only tested.
- *Marks* (src/marks.stet). Adding or removing a mark doesn't change which connections depend on a bridge now, except those to that name while nobody claims it (13). Adding one takes a bridge only from callers that are done (5). Which names may be marked, and that adding or removing a mark leaves each instruction and the other names' forecasts as they were, is only tested.
- *Choices* (src/windows.stet). A set's *choices* are just those waves, of the ones that a plan may fill, whose weekends all of its windows allow (10).
- *Packing* (src/packing.stet). Each set is put in at most one wave, which is one of its choices, and no wave gets more machines than it has room for (6, 10). A set is left out only if none of its choices would hold it even without the sets that have more choices. Finding the sets, their windows, the waves to fill and their room, and booking each set's groups as it was packed, is only tested.

**Checked on every change, but not proved** (`guard_rule` in src/rules.stet). A change that fails one of these saves nothing:
- A group takes each step only after all its members took the last, and a machine that has left stays in its move until it has gone back or is retired.
- A machine whose setup is changed by a rename or a report is no longer ready (2).
- An agent can't end a tie by leaving it out of a report, though it can by reporting it as bridgeable (1).
- A group's next check is never brought forward.
- A wave has room for its machines (6), and gets a new revision when it gains a machine. A group changes wave only by being booked afresh.
- A machine is booked only on a weekend that its window allows at the time (10).
- A retired machine leaves no window, and is in no application.
- Only its own agent confirms a machine's steps or takes them back, except that a new setup ends its readiness. It claims names only on its company's network. Only administrators change a wave. Neither company touches the other's keys, reports, renames, windows, applications or marks, or gives its approval, or withdraws it except by revising or removing the wave (7, 12).

**Only tested:** finding the groups; that a plan never splits a set (10); which of its choices a set gets, and that it stays there unless its room is needed; that planning again changes nothing (11); which groups a plan takes out of an approved wave; when a wave keeps its approvals; that a write that succeeds has taken effect for its own machine (15); reading a result's `problem`; that different setups have different fingerprints, by which readiness is recorded; reading names into one spelling; a weekend's dates; the forecasts; the lists of clashes and groups; and sign-in. Generated migrations (src/migration.tests) report, forget, retire, rename, mark, change windows and applications, plan, approve, resize and remove waves, fail and crash, and after each action a model says exactly what each agent must be told, which bridges, marks and clashes must be listed, and who is told why they went back. Generated plans over several waves (src/planning.tests) are judged by a model that works out the sets and their choices for itself, and each is followed by a plan that must change nothing. Other tests have disk faults and races, repeat an agent's writes, and reuse a retired machine's idempotency keys. test/largest.py and slow/shapes.sh run 10,000 machines through the built program.
