# Merger Migration Move Groups

An HTTP service that groups two merging companies' servers by the connections they report, then tells each when to switch to the combined network.

Machines joined by a connection that can't be bridged, called a *tie*, form a *group*. A group's place in a weekend *wave* is a *move*. Its members prepare, switch and verify in step, and all go back if one fails. NOTES.md has the open questions and the finer rules.

## Running it

    stet build
    COMPANY_A_ADMINS=ann:change-this-token-of-ann COMPANY_B_ADMINS=bo:change-this-token-of-bo tmp/main

| Setting | Meaning |
|-|-|
| `COMPANY_A_ADMINS`, `COMPANY_B_ADMINS` | Required. Each company's administrators, as `name:token` pairs with commas between |
| `TIME_ZONE`, `WEEKEND_STARTS` | A weekend is two days from midnight on this day in this zone. The defaults are `UTC` and `saturday` |
| `HOST`, `PORT`, `DATA` | Where it listens and keeps its data. The defaults are 127.0.0.1, 8080 and data/ |

It speaks plain HTTP, so put it behind a TLS proxy that both old networks and the combined one can reach.

## A first wave

    api() { curl -sS -H "authorization: Bearer $1" -H 'content-type: application/json' -X "$2" "127.0.0.1:8080$3" ${4:+-d "$4"}; echo; }
    field() { python3 -c "import json, sys; print(json.load(sys.stdin)['$1'])"; }
    ann=change-this-token-of-ann bo=change-this-token-of-bo wave=/waves/$(date -d 'next saturday' +%F)

    # Each company enrolls its machines, and their agents report.
    db_a=$(api $ann POST /machines '{"label":"db"}' | field key)
    db_b=$(api $bo POST /machines '{"label":"db"}' | field key)
    api $db_a PUT /agent/report '{"names":["db"],"connections":[{"to":"ldap","port":636,"bridgeable":true}]}'
    api $db_b PUT /agent/report '{"names":["DB."],"connections":[]}'

    # Company b gives way on the name that both claim.
    api $bo GET /clashes
    api $bo PUT /renames/db '{"to":"db-b"}'

    # Offer a weekend, fill it, see what bridges it needs, and approve it.
    api $ann PUT $wave '{"capacity":50}'
    api $ann POST /plan
    api $ann GET $wave/bridges
    revision=$(api $ann GET $wave | field revision)
    for admin in $ann $bo; do api $admin PUT $wave/approval '{"revision":"'$revision'"}'; done

    # An agent is told to prepare, and says that it's ready. On Saturday it will be told to switch.
    id=$(api $db_b GET /agent/instruction | field id)
    api $db_b POST /agent/result '{"instruction":"'$id'","ok":true}'
    api $ann GET $wave

## Routes

Every caller sends a bearer token. A refusal is `{"error": code, "message": text}`. A write may carry an `idempotency-key` header, and is then safe to repeat.

| For an agent | |
|-|-|
| `PUT /agent/report` | `{names, connections: [{to, port, bridgeable, company?}]}`. `company` is `a` or `b`, for a name on the other company's network. Names are always those of the old networks, even after a switch |
| `GET /agent/instruction` | Poll this. `action` is `wait`, `prepare`, `switch`, `verify`, `go_back` or `done`. `names` are the machine's names on the combined network, and `renames` covers those that it claims or calls |
| `POST /agent/result` | `{instruction, ok, problem?}`, quoting the instruction's `id`. On 409 `stale_instruction`, poll again |

| For an administrator | |
|-|-|
| `POST /machines` | Enrolls `{label}`, and returns its `id` and, just once, its agent's `key` |
| `GET /machines`, `GET /machines/:id` | The list, in pages by `from` and `limit`, and one machine with its report and last problem |
| `POST /machines/:id/key`, `DELETE /machines/:id` | Replaces its key, or retires it |
| `POST /machines/:id/forget` | Drops one connection, written as in a report, even if it's bridged |
| `GET /groups` | The groups, and the names that they call but nobody claims |
| `GET /clashes`, `GET /renames` | The clashes that aren't settled, and the renames |
| `PUT /renames/:name`, `DELETE /renames/:name` | Gives one of your company's names a new one, `{to}`, or undoes that |
| `PUT /waves/:date`, `DELETE /waves/:date` | Offers the weekend that begins that day for `{capacity}` machines, or removes it |
| `POST /plan` | Fills the waves, and says which groups were left out and why. On 409 `try_again`, send it again |
| `GET /waves`, `GET /waves/:date` | The waves, and one wave's moves, each with its phase and what holds it |
| `PUT /waves/:date/approval`, `DELETE /waves/:date/approval` | Gives your company's approval of `{revision}`, or withdraws it |
| `GET /bridges`, `GET /waves/:date/bridges` | The bridges needed now, and those needed `during` and `after` a wave |
| `POST /moves/:id/go-back` | Sends back a group that has started or finished moving |

Each company may have 5,000 machines, with 250,000 names and connections among them. One report may have 100 names and 5,000 connections, and there may be 1,000 waves. `GET /healthz` needs no token.

## What's proved, and what isn't

**Proved** for any stored data, taking the store's word for its tables and indexes:
- The gate (src/gate.stet) lets a group start only if every reported tie that has one end in the group has its other ends there too; every member is recorded as ready for the setup that it would be given now; no name that a member claims or calls clashes; both companies' approvals are recorded; and it's the wave's weekend, with over two hours left.
- The present list of bridges has every reported, bridgeable connection whose ends are apart, meaning that they're not both at home, both moved and verified, or in one move. An agent's next report keeps such a connection.
- The packing never gives a wave more machines than the room that it's told of.

**Checked on every change** (`State.rules` in src/state.stet), which saves nothing if it fails: a group starts only through the gate, and takes each step only after all its members took the last; a wave has room for its machines, and loses its approvals when it gains one; a machine that has left keeps its names; only its own agent confirms a machine's steps; and neither company touches the other's keys, reports or renames, or approves for it.

**Only tested:** finding the groups; that a group which may start does start; what agents are told, including their setup and its fingerprint; going back; a weekend's dates; the forecasts; ties and bridges to names that nobody claims; that no needless bridge is listed; and sign-in. The tests include generated migrations against a model, crashes, disk faults and races. test/largest.py and slow/shapes.sh run 10,000 machines through the built program.
