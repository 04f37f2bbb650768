# Merger Migration Move Groups

This HTTP service helps two merging companies, called `a` and `b`, move their servers onto one network. An agent on each machine reports the names that it *claims* as its own, and the names that it *calls*. The service works out which machines must move together, plans them into weekends, and tells each agent when to switch.

The service only keeps records and gives instructions. You supply the agents, and you put up and take down the bridges that it lists.

These words are used throughout:
- A *bridge* carries one port of one name between an old network and the combined one, while a connection's ends are apart.
- A *tie* is a connection that can't be bridged. Machines that are joined by ties form a *group*.
- A *wave* is a weekend with room for some machines, and a group's place in a wave is a *move*. Its members prepare, switch and verify in step, and all go back if one fails. A machine has *left* from when its group starts switching, until it's back.
- A *clash* is a name that would mean two hosts on the combined network. A company settles it by renaming its own.
- A *window* says on which weekends a machine may move. An *application* lists machines whose groups should be planned for one weekend, as a *set*.
- A *plan* books the sets in waves. It leaves what's booked where it is, unless a set with fewer weekends to choose from needs the room.
- A *mark* says that a host without an agent, such as a storage appliance, has been moved by hand.

NOTES.md has the finer rules.

## Running it

`stet build` writes the server to tmp/main. It takes its settings from the environment.

| Setting | Meaning |
|-|-|
| `COMPANY_A_ADMINS`, `COMPANY_B_ADMINS` | Required. Each company's administrators, as `name:token` pairs with commas between |
| `TIME_ZONE`, `WEEKEND_STARTS` | A weekend is two days from midnight on this day in this zone. The defaults are `UTC` and `saturday` |
| `HOST`, `PORT`, `DATA` | Where it listens and keeps its data. The defaults are 127.0.0.1, 8080 and data/ |

Data from before windows, applications or marks is upgraded when it's opened, and the earlier release can't open it afterward.

It speaks plain HTTP, so put it behind a TLS proxy that both old networks and the combined one can reach.

## A first wave

This example moves two tied machines, with `curl` standing in for their agents. It needs bash and Python 3.

The server keeps running until you press Ctrl-C, so give it a terminal of its own. Here it gets an empty folder for its data, and a weekend that begins today, so that you needn't wait for Saturday.

```sh
stet build
export COMPANY_A_ADMINS=ann:change-this-token-of-ann COMPANY_B_ADMINS=bo:change-this-token-of-bo
DATA=$(mktemp -d) WEEKEND_STARTS=$(LC_ALL=C date -u +%A | tr A-Z a-z) tmp/main
```

Once it prints `ready 8080`, run the rest in a second terminal. Each `#>` line shows what the command above it prints.

```sh
api() { curl -sS -H "authorization: Bearer $1" -H 'content-type: application/json' -X "$2" "127.0.0.1:8080$3" ${4:+-d "$4"} | awk 1; }
field() { python3 -c "import json, sys; it = json.load(sys.stdin)['$1']; print(it if type(it) is str else json.dumps(it))"; }
ann=change-this-token-of-ann bo=change-this-token-of-bo wave=/waves/$(date -u +%F)

# Each company enrolls its machines, and gets a key for each one's agent.
web=$(api $ann POST /machines '{"label":"web"}' | field key)
db=$(api $ann POST /machines '{"label":"db"}' | field key)
db_b=$(api $bo POST /machines '{"label":"db"}' | field key)

# The agents report. Company a's web is tied to its db, and b's db calls that web.
api $web PUT /agent/report '{"names":["web"],"connections":[{"to":"db","port":5432,"bridgeable":false}]}'
api $db PUT /agent/report '{"names":["db"],"connections":[]}'
api $db_b PUT /agent/report '{"names":["db"],"connections":[{"to":"web","company":"a","port":443,"bridgeable":true}]}'

# Both companies have a db, so company b renames its own.
api $bo GET /clashes
#> {"clashes":[{"name":"db","claims":[{"company":"a","name":"db","machines":["a.db"]},{"company":"b","name":"db","machines":["b.db"]}]}]}
api $bo PUT /renames/db '{"to":"db-b"}'

# Offer a wave for two machines. The plan books the tied pair, and both companies approve that.
api $ann PUT $wave '{"capacity":2}' | field capacity
#> 2
api $ann POST /plan | field left_out
#> [{"machines": ["b.db"], "reason": "no_room"}]
revision=$(api $ann GET $wave | field revision)
for admin in $ann $bo; do api $admin PUT $wave/approval '{"revision":"'$revision'"}' > /dev/null; done

# An agent asks what to do, and says that it has done it. Neither switches until both are ready.
told() { api $1 GET /agent/instruction | field action; }
confirm() { api $1 POST /agent/result '{"instruction":"'$(api $1 GET /agent/instruction | field id)'","ok":true}'; }
told $web
#> prepare
confirm $web; told $web
#> wait
confirm $db; sleep 2; told $web
#> switch
confirm $web; confirm $db; told $web
#> verify
confirm $web; confirm $db; told $web
#> done

# Company b's db is still on its old network, so it needs a bridge to reach web.
api $ann GET /bridges
#> {"bridges":[{"company":"a","name":"web","combined_name":"web","port":443,"callers":["b.db"]}]}
```

A group doesn't wait for its bridges. So before a real wave, read `GET /waves/:date/bridges` and have those ready.

## What an agent must do

An administrator enrolls the machine, and gives the agent the `key` that comes back, which is its bearer token. The agent then does the following.

1. **It reports** its machine's names and regular connections by `PUT /agent/report`, and again whenever they change. It includes idle connections, and always uses the names of the old networks, even after a switch. If a report is refused, the agent must raise its own alarm.
2. **It polls** `GET /agent/instruction`, and does what `action` says. The instruction's `names` and `renames` are the machine's *setup* for the combined network.

   | `action` | What the agent does |
   |-|-|
   | `wait` | It does nothing, and polls again. |
   | `prepare` | It gets the machine ready for that setup. It's told to again if the setup changes. |
   | `switch` | It moves the machine to the combined network. |
   | `verify` | It checks that the machine works there. |
   | `go_back` | It returns the machine to its old network. |
   | `done` | It has no step to take, since its whole group has been verified. |

3. **It answers** each `prepare`, `switch`, `verify` and `go_back` by `POST /agent/result`, quoting the instruction's `id`. If the step failed, it sends `ok: false` and a `problem`. A failure to switch or verify sends the whole group back. Until the group starts, `ok: false` also takes back that the machine is ready. On 409 `stale_instruction`, the agent polls again.
4. **It keeps polling after `done`,** and applies any new `renames`. A name that it calls may still be renamed, and its group may still be sent back.

If a machine is rebuilt, retire it and enroll it again. A newly enrolled machine inherits no idempotency keys. One that only has its bearer key replaced keeps them, so its new agent's writes could be taken for repeats.

An agent needs no idempotency keys, though, since both of its writes are safe to repeat without one:
- A repeated report is stored again. Like any report, it brings back a connection that was forgotten in between.
- A repeated result is recorded again, or gets 409 `stale_instruction` if the group has moved on. It never counts for a later step.

Repeat only the latest write, before polling again. An older report would replace a newer one, and an older `ok` would undo taking back that the machine is ready.

## Routes

Every caller sends a bearer token. A refusal is `{"error": code, "message": text}`.

A write may carry an `idempotency-key` header, and is then safe to repeat for a day. A different request with the same key gets 409 `key_reused`. An agent's bearer key is never shown again, so a repeat of a write that issued one gets 409 `already_done`.

| For an agent | |
|-|-|
| `PUT /agent/report` | `{names, connections: [{to, port, bridgeable, company?}]}`. `company` is `a` or `b`, for a name on the other company's network. It replaces the last report, except that ties, bridged connections and some names are kept, as NOTES.md says |
| `GET /agent/instruction` | Poll this. `action` is `wait`, `prepare`, `switch`, `verify`, `go_back` or `done`. `names` are the machine's names on the combined network, and `renames` covers those that it claims or calls |
| `POST /agent/result` | `{instruction, ok, problem?}`, quoting the instruction's `id`. A null `problem` is the same as none, and a long one is cut to the whole characters that fit in 1,000 bytes |

| For an administrator | |
|-|-|
| `POST /machines` | Enrolls `{label}`, and returns its `id` and, just once, its agent's `key` |
| `GET /machines`, `GET /machines/:id` | The list, in pages by `from` and `limit`, and one machine with its report, `window` and last problem |
| `POST /machines/:id/key`, `DELETE /machines/:id` | Replaces its bearer key, or retires it |
| `POST /machines/:id/forget` | Drops one connection, written as in a report, even if it's a tie or is bridged |
| `PUT /machines/:id/window`, `DELETE /machines/:id/window` | Replaces its window with `{not_before?, not_after?, avoid?}`, or clears it. A weekend is allowed if both of its days are within the two dates, inclusive, and neither is in the list `avoid` |
| `PUT /applications/:name`, `DELETE /applications/:name` | Makes your company's `{machines}` an application, or removes it. The name is written like a label. A machine that's in another gets 409 `in_application` |
| `GET /applications` | Both companies' applications |
| `GET /groups` | The groups, and the names that they call but nobody claims |
| `GET /clashes`, `GET /renames` | The clashes that aren't settled, and the renames. A side that nobody claims has empty `machines` |
| `PUT /renames/:name`, `DELETE /renames/:name` | Gives a name of your company's that's claimed, called or marked a new one, `{to}`, or undoes that |
| `PUT /waves/:date`, `DELETE /waves/:date` | Offers the weekend that begins that day for `{capacity}` machines, or removes it |
| `POST /plan` | Fills the waves, and says which changed, and which sets were left out: for `no_room`, `no_weekend` or being `tied_to_moved_machine`. `?fresh=true` ignores where sets are now booked. On 409 `try_again`, send it again |
| `GET /waves`, `GET /waves/:date` | The waves, and one wave's moves, each with its phase and what holds it. `outside_window` lists the members whose windows rule the weekend out, and `loose_ties` lists the names by which the group is tied to an outsider or to nobody |
| `PUT /waves/:date/approval`, `DELETE /waves/:date/approval` | Gives your company's approval of `{revision}`, or withdraws it |
| `GET /bridges`, `GET /waves/:date/bridges` | The bridges needed now, and those needed `during` and `after` a wave |
| `PUT /moved-names/:name`, `DELETE /moved-names/:name` | Marks a name of your company's as moved by hand, or removes the mark. Use its name on the old network. One that isn't in use gets 404, and one that a machine claims gets 409 `name_claimed`. A caller that isn't done needs a bridge to a marked name, so look at `GET /bridges` before taking any down |
| `GET /moved-names` | Both companies' marks, by company and then by name |
| `POST /moves/:id/go-back` | Sends back a group that has started or finished moving |

`GET /healthz` needs no token.

## Limits

- Each company may have 5,000 machines, with 250,000 names and connections among them. One report may have 100 names and 5,000 connections, a window may avoid 100 dates, and there may be 1,000 waves. Names and connections that are kept count too.
- A result's body may be 65,536 bytes. A larger one gets 413 and doesn't count, even if it's a failure.
- A name or connection that isn't kept is forgotten when a report leaves it out, along with that machine's notice of its rename. So agents should report idle ones too.
- A refused report shows nowhere but in the answer to its agent.
- Each idempotency key stays in memory for its day, at about 165 bytes. If 10,000 agents each sent one a minute, that would be about 2.4 GB.
- A wave keeps the times that it was first offered with, even if `TIME_ZONE` changes.
- A wave that only one company has approved loses that approval if a plan regroups its machines, as after a tie has ended, even though it gains none.
- Reports after a machine's first are slow if it calls names that many machines share, and other writes wait for them. With 1,000 claimants to each name, a round of 10,000 unchanged reports takes one to three minutes.
- A machine that was enrolled again, and has reported, under an earlier release may still have its predecessor's idempotency keys for the rest of their day.

## What's proved, checked and tested

A rule is kept in one of three ways. The numbers below are those of NOTES.md.
- What's *proved* holds for any stored data. Some proofs cover every route and job, and those rules are checked on every change too. The others cover only the function that decides the matter.
- What's *checked on every change* isn't proved, but a change that breaks it saves nothing.
- What's *only tested* has held in the cases that the tests try.

The proofs take the store's word for its tables and indexes, and say nothing of a call that panics, which saves nothing. They go by what the agents have reported. So none covers a tie that's first reported after a group is done, or protects a name that isn't claimed, called or marked.

### The three rules of SPEC.md

**Tied machines always move in the same wave** (1, 8). A tie is *loose* if it leads out of a group, and *torn* if its other end isn't switching, verifying or done in the group's wave either. A tie to a name that nobody claims is both.
- It's proved for every route and job that no group starts with a loose tie, or is declared done with a torn one, and that no report takes the last claimant from a tie.
- It's proved of the deciding functions that a tie outlasts a report that leaves it out. A group that's switching or verifying goes back if a report gives it its first torn tie, or if its tie's last claimant is retired. Every group that has left and is tied to one that goes back follows it.

**No group switches until every member is ready and its clashes are settled** (2, 3).
- It's proved for every route and job that a group starts only if each member is recorded as ready for its present setup, no name that it claims or calls clashes, and none that it claims would be another host's marked name. Once it has started, no machine joins it, and its members keep their names until they're back or retired.
- It's proved of the deciding function that an answer makes a machine ready only if it says `ok` to the present instruction.
- It's checked on every change that a new setup ends a machine's readiness, and that a group takes each step only after all its members took the last. It's also checked that no rename, or undoing of one, gives two hosts in use the same name once a machine that claims or calls either has left.

**A bridge stays listed until its last dependent connection has moved** (5).
- It's proved of the deciding functions that the present list has every reported, bridgeable connection whose ends are apart, and no others. An agent's next report keeps such a connection, though an administrator can still end it. A new mark takes a bridge only from callers that are done.

### The other rules

- It's proved for every route and job that a group starts only with both approvals, in its weekend with over two hours left, and if every member's window allows it (4, 9). No machine joins a wave that still has an approval (4), and a change to a mark changes nothing else that's stored (12).
- It's proved of the deciding functions that an accepted report is stored with all that was sent, that an agent is told to prepare only in an approved wave (4), and that it's told a later step only once its group is at that step. A group that may start does so when it's next checked. A set's choices are the open waves that its windows allow. Packing puts it in at most one of those, and overfills none (6, 10).
- It's checked on every change that a wave has room for its machines (6), that a machine is booked only on a weekend that its window allows (10), and that no agent or company speaks for another (7).

### What's only tested

- Only tests show that the routes and jobs call the deciding functions when they should, with the right machine, name and time, and send their answers. The same goes for a successful write taking effect for its own machine (13).
- For ties, only tests show that nothing but a report or a retirement tears one, and that a group which goes back takes no unrelated group with it.
- For answers, only tests show that each step has its own instruction `id`, that each setup has its own fingerprint, by which readiness is recorded, and that other answers and their problems are recorded as given.
- The rest of planning is only tested. That includes finding the groups, the sets, their windows and the waves' room, never splitting a set (10), changing nothing when a plan is repeated (11), and which bookings and approvals are left alone.
- For marks, only tests show which names may be marked, and that a mark changes no instruction or other name's forecast (12).
- The forecasts, a bridge's `combined_name`, the lists of clashes and groups, the spelling of names, a weekend's dates and sign-in are only tested too.

The tests judge generated migrations and plans by models of the rules, try disk faults and races, and run 10,000 machines through the built program.
