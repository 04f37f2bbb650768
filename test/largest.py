#!/usr/bin/env python3
"""Takes the largest estate that the limits allow through every route of the built program.

    largest.py [tied|apart|late|marked|rebuilt] [long]

Each shape of estate is a function at the end of this file, and the default is "tied". "long" pads
every name to 253 bytes, and every label to 100.
"""
import datetime, http.client, json, os, subprocess, sys, threading, time
from concurrent.futures import ThreadPoolExecutor

PADDING = 253 if "long" in sys.argv else 0
PER_COMPANY, ENTRIES_EACH = 5_000, 50
MACHINES = [(company, number) for company in "ab" for number in range(PER_COMPANY)]
TOKENS = {"a": "token-of-ann-0123456789", "b": "token-of-bo-0123456789"}
TODAY = datetime.datetime.now(datetime.timezone.utc).date()
WAVE = f"/waves/{TODAY}"
local = threading.local()


def call(key, method, path, body=None, status=(200, 201, 204), once=None):
    if not hasattr(local, "link") or time.monotonic() - local.used > 5:
        local.link = http.client.HTTPConnection("127.0.0.1", int(os.environ["PORT"]), timeout=60)
    headers = {"authorization": f"Bearer {key}", "content-type": "application/json"}
    if once:
        headers["idempotency-key"] = once
    local.used = time.monotonic()
    local.link.request(method, path, None if body is None else json.dumps(body).encode(), headers)
    reply = local.link.getresponse()
    text = reply.read()
    assert reply.status in status, (method, path, reply.status, text[:300])
    return json.loads(text) if text else None


def timed(title, work):
    began = time.monotonic()
    result = work()
    print(f"{time.monotonic() - began:6.2f} s  {title}", flush=True)
    return result


def admin(method, path, body=None, company="a"):
    return timed(f"{method} {path}", lambda: call(TOKENS[company], method, path, body))


def for_all(title, work, items):
    with ThreadPoolExecutor(16) as pool:
        return timed(title, lambda: list(pool.map(work, items)))


class Server:
    """The built program, with a weekend that begins today."""

    def start(self):
        settings = {
            "COMPANY_A_ADMINS": f"ann:{TOKENS['a']}",
            "COMPANY_B_ADMINS": f"bo:{TOKENS['b']}",
            "WEEKEND_STARTS": "monday tuesday wednesday thursday friday saturday sunday".split()[TODAY.weekday()],
        }
        log = open("server.log", "a")
        self.process = subprocess.Popen([os.environ["PROGRAM"]], env=os.environ | settings, stdout=log, stderr=log)
        for _ in range(600):
            try:
                link = http.client.HTTPConnection("127.0.0.1", int(os.environ["PORT"]))
                link.request("GET", "/healthz")
                if link.getresponse().status == 200:
                    return
            except OSError:
                pass
            time.sleep(0.1)
        self.kill()
        sys.exit("the server didn't start")

    def kill(self):
        self.process.kill()
        self.process.wait()


def name(company, number):
    return f"{company}-{number % PER_COMPANY}".ljust(PADDING, "x")


def label(number):
    return f"m{number}".ljust(min(PADDING, 100), "x")


def id_of(company, number):
    return f"{company}.{label(number)}"


def full_report(company, number, tied):
    other = "b" if company == "a" else "a"
    connections = [
        {"to": name(company, number + 1 + 97 * step), "port": 443 + number % 50, "bridgeable": not tied or step % 2 == 1}
        for step in range(ENTRIES_EACH - 3)
    ]
    connections.append({"to": name(other, number), "company": other, "port": 22, "bridgeable": not tied})
    return {"names": [name(company, number), "shared"], "connections": connections}


def tied_report(company, number):
    return full_report(company, number, tied=True)


def bridgeable_report(company, number):
    return full_report(company, number, tied=False)


def quiet_report(company, number):
    return {"names": [name(company, number), "shared"], "connections": []}


def send_reports(title, keys, make):
    for_all(title, lambda at: call(keys[at], "PUT", "/agent/report", make(*MACHINES[at])), range(len(keys)))


def confirm(key, action):
    deadline = time.monotonic() + 90
    while (instruction := call(key, "GET", "/agent/instruction"))["action"] != action:
        assert instruction["action"] == "wait" and time.monotonic() < deadline, instruction
        time.sleep(0.2)
    call(key, "POST", "/agent/result", {"instruction": instruction["id"], "ok": True})


def confirm_all(keys, action):
    for_all(action, lambda key: confirm(key, action), keys)


def enroll(machine):
    return call(TOKENS[machine[0]], "POST", "/machines", {"label": label(machine[1])})["key"]


def send_marks(method, hosts):
    for_all(f"{method} marks", lambda host: call(TOKENS[host[0]], method, f"/moved-names/{host[1]}"), hosts)


def hosts_in(path, field):
    return [(entry["company"], entry["name"]) for entry in admin("GET", path)[field]]


def bridges():
    return admin("GET", "/bridges")["bridges"]


def group_count():
    return len(admin("GET", "/groups")["groups"])


def booked_today():
    return admin("GET", WAVE)["machine_count"]


# The steps that the shapes share. What a step expects holds for every shape.


def enroll_all():
    keys = for_all("enrolling", enroll, MACHINES)
    refused = call(TOKENS["a"], "POST", "/machines", {"label": "extra"}, [409])
    assert refused["error"] == "too_many_machines"
    assert len(admin("GET", "/machines?limit=1000")["machines"]) == 1_000
    return keys


# This uses the first two machines, and leaves them with no connections.
def try_largest_report(keys):
    longest = [f"{n}-".ljust(253, "x") for n in range(5_000)]
    largest = {
        "names": longest[:100],
        "connections": [{"to": to, "company": "b", "port": 65535, "bridgeable": False} for to in longest],
    }
    timed("the largest report", lambda: call(keys[0], "PUT", "/agent/report", largest))
    assert len(admin("GET", f"/machines/{id_of('a', 0)}")["connections"]) == 5_000

    # Its names are kept for as long as another machine is tied to them.
    for bridgeable, kept in [(False, 100), (True, 1)]:
        calls = [{"to": to, "port": 1, "bridgeable": bridgeable} for to in largest["names"]]
        call(keys[1], "PUT", "/agent/report", {"names": ["caller"], "connections": calls})
        timed("leaving out its names", lambda: call(keys[0], "PUT", "/agent/report", largest | {"names": longest[:1]}))
        assert len(admin("GET", f"/machines/{id_of('a', 0)}")["names"]) == kept

    # Its ties are kept, and leave no room for others until they're reported as bridgeable.
    assert call(keys[0], "PUT", "/agent/report", tied_report(*MACHINES[0]), [409])["error"] == "too_many_entries"
    for connection in largest["connections"]:
        connection["bridgeable"] = True
    timed("ending its ties", lambda: call(keys[0], "PUT", "/agent/report", largest))

    # It's at home, so it needs a bridge to each name that's marked.
    hosts = [("b", to) for to in sorted(longest)]
    send_marks("PUT", hosts)
    assert hosts_in("/moved-names", "moved_names") == hosts == hosts_in("/bridges", "bridges")
    send_marks("DELETE", hosts)

    send_reports("clearing up", keys[:2], quiet_report)


# Every machine sends a full report, which takes both companies to their limit.
def fill_companies(keys, make):
    send_reports("reports", keys, make)
    one_more = make(*MACHINES[0])
    one_more["names"].append("extra")
    assert call(keys[0], "PUT", "/agent/report", one_more, [409])["error"] == "too_many_entries"


def settle_clash():
    assert [clash["name"] for clash in admin("GET", "/clashes")["clashes"]] == ["shared"]
    admin("PUT", "/renames/shared", {"to": "shared-b"}, "b")


def weekend(week):
    return str(TODAY + datetime.timedelta(weeks=week))


# Offers the 999 weekends after today's for 10 machines each, and returns how many sets are left out.
def plan_small_waves():
    for week in range(1, 1_000):
        call(TOKENS["a"], "PUT", f"/waves/{weekend(week)}", {"capacity": 10})
    return len(admin("POST", "/plan")["left_out"])


def send_windows(title, make):
    def send(at):
        call(TOKENS[MACHINES[at][0]], "PUT", f"/machines/{id_of(*MACHINES[at])}/window", make(at))

    for_all(title, send, range(len(MACHINES)))


# Every machine gets a window that allows today. They have 900 different numbers of choices, and
# compete for the earliest waves. Returns how many machines a plan leaves out, and then a fresh one.
def plan_with_windows():
    def window(at):
        avoid = [weekend(1 + (at + 7 * step) % 999) for step in range(100)]
        return {"not_before": str(TODAY), "not_after": weekend(1_000 - at % 900), "avoid": avoid}

    send_windows("windows", window)
    windows = {id_of(*machine): window(at) for at, machine in enumerate(MACHINES)}
    left_out = []
    for path in ["/plan", "/plan?fresh=true"]:
        unseen = {id for entry in admin("POST", path)["left_out"] for id in entry["machines"]}
        left_out.append(len(unseen))
        for date in map(weekend, range(1, 1_000)):
            booked = [id for move in call(TOKENS["a"], "GET", f"/waves/{date}")["moves"] for id in move["machines"]]
            assert len(booked) <= 10
            assert all(date < windows[id]["not_after"] and date not in windows[id]["avoid"] for id in booked)
            unseen.update(booked)
        assert len(unseen) == len(MACHINES)
        assert admin("POST", "/plan")["changed_waves"] == []
    return left_out


# Company a has the largest application, and company b has the most.
def plan_with_applications():
    everything = sorted(id_of("a", number) for number in range(PER_COMPANY))
    for _ in range(2):
        admin("PUT", "/applications/all", {"machines": everything})
    put = lambda number: call(TOKENS["b"], "PUT", f"/applications/{label(number)}", {"machines": [id_of("b", number)]})
    for_all("applications", put, range(PER_COMPANY))
    listed = admin("GET", "/applications")["applications"]
    assert len(listed) == 1 + PER_COMPANY and listed[0]["machines"] == everything
    assert any(entry["machines"][:PER_COMPANY] == everything for entry in admin("POST", "/plan")["left_out"])


# Offers today's wave, which a plan fills with every machine. Returns the bridges needed during it.
def plan_for_today():
    admin("PUT", WAVE, {"capacity": len(MACHINES)})
    assert admin("POST", "/plan")["changed_waves"] == [str(TODAY)]
    assert admin("POST", "/plan?fresh=true")["left_out"] == []
    assert len(admin("GET", "/waves")["waves"]) == 1_000
    assert booked_today() == len(MACHINES)
    forecast = admin("GET", f"{WAVE}/bridges")
    assert forecast["after"] == []
    return forecast["during"]


def approve_and_switch(keys):
    revision = admin("GET", WAVE)["revision"]
    for company in "ab":
        admin("PUT", f"{WAVE}/approval", {"revision": revision}, company)
    confirm_all(keys, "prepare")
    confirm_all(keys, "switch")


def verify(keys):
    confirm_all(keys, "verify")
    assert bridges() == []


def send_back_first_group():
    admin("POST", f"/moves/{admin('GET', WAVE)['moves'][0]['id']}/go-back")


def send_largest_result(key):
    result = {"instruction": call(key, "GET", "/agent/instruction")["id"], "ok": False, "problem": ""}
    room = 65_536 - len(json.dumps(result))
    timed("the largest result", lambda: call(key, "POST", "/agent/result", result | {"problem": "x" * room}))
    assert admin("GET", f"/machines/{id_of('a', 0)}")["problem"] == "x" * 1_000


def restart(server):
    server.kill()
    timed("a restart", server.start)
    del local.link


def remove_largest_application():
    admin("DELETE", "/applications/all")
    assert len(admin("GET", "/applications")["applications"]) == PER_COMPANY


# The shapes. Each is given the server, and the bearer keys of machines that haven't reported yet.


def tied(server, keys):
    """The 10,000 machines are one group, which fits only today's wave and needs no bridges."""
    try_largest_report(keys)
    fill_companies(keys, tied_report)
    assert group_count() == 1
    settle_clash()

    assert plan_small_waves() == 1
    assert plan_with_windows() == [len(keys), len(keys)]
    plan_with_applications()
    assert plan_for_today() == []

    approve_and_switch(keys)
    assert bridges() == []
    verify(keys)

    send_back_first_group()
    send_largest_result(keys[0])
    confirm_all(keys, "go_back")
    restart(server)
    assert booked_today() == 0
    remove_largest_application()


def apart(server, keys):
    """Each machine is a group, which needs bridges to the others and goes back by itself."""
    try_largest_report(keys)
    fill_companies(keys, bridgeable_report)
    assert group_count() == len(keys)
    settle_clash()

    assert plan_small_waves() == 10
    assert max(plan_with_windows()) < 1_000
    plan_with_applications()
    forecast = plan_for_today()
    assert forecast != []

    approve_and_switch(keys)
    assert bridges() == forecast
    verify(keys)

    send_back_first_group()
    send_largest_result(keys[0])
    confirm_all(keys[:1], "go_back")
    restart(server)
    assert booked_today() == len(keys) - 1
    remove_largest_application()


def late(server, keys):
    """Each machine is a group, but they're all tied once they've switched, so all go back together."""
    try_largest_report(keys)
    fill_companies(keys, bridgeable_report)
    send_reports("quiet reports", keys, quiet_report)
    assert group_count() == len(keys)
    settle_clash()

    assert plan_small_waves() == 10
    assert max(plan_with_windows()) < 1_000
    plan_with_applications()
    assert plan_for_today() == []

    approve_and_switch(keys)
    assert bridges() == []
    send_reports("late ties", keys, tied_report)
    verify(keys)

    send_back_first_group()
    send_largest_result(keys[0])
    confirm_all(keys, "go_back")
    assert id_of("a", 0) in admin("GET", f"/machines/{id_of('b', 4999)}")["problem"]
    restart(server)
    assert booked_today() == 0
    remove_largest_application()


def marked(_server, keys):
    """Every connection is to a name of its own, which is moved by hand."""

    def appliances(company, number):
        return [f"nas-{number}-{at}".ljust(PADDING, "x") for at in range(ENTRIES_EACH - 1)]

    def calling_appliances(company, number):
        connections = [{"to": to, "port": 445, "bridgeable": True} for to in appliances(company, number)]
        return {"names": [name(company, number)], "connections": connections}

    send_reports("reports", keys, calling_appliances)
    hosts = sorted((company, to) for company, number in MACHINES for to in appliances(company, number))
    send_marks("PUT", hosts)
    assert hosts_in("/moved-names", "moved_names") == hosts == hosts_in("/bridges", "bridges")

    admin("PUT", WAVE, {"capacity": len(keys)})
    admin("POST", "/plan")
    forecast = admin("GET", f"{WAVE}/bridges")
    assert len(forecast["during"]) == len(hosts) and forecast["after"] == []
    approve_and_switch(keys)
    verify(keys)
    send_marks("DELETE", hosts[:1])
    assert hosts_in("/bridges", "bridges") == hosts[:1]


def rebuilt(_server, keys):
    """A machine uses all the idempotency keys that it may, and is then enrolled again."""

    def send(key, number):
        call(key, "PUT", "/agent/report", {"names": ["web"], "connections": []}, once=f"report-{number}")

    for_all("reports with keys", lambda number: send(keys[0], number), range(100_000))
    admin("DELETE", f"/machines/{id_of(*MACHINES[0])}")
    key = enroll(MACHINES[0])
    timed("the new machine's report", lambda: send(key, 0))
    assert admin("GET", f"/machines/{id_of(*MACHINES[0])}")["has_reported"]
    other = {"names": ["www"], "connections": []}
    for_all("the same keys", lambda n: call(key, "PUT", "/agent/report", other, once=f"report-{n}"), range(1, 100_000))


def main():
    shapes = {shape.__name__: shape for shape in [tied, apart, late, marked, rebuilt]}
    shape = shapes[next((word for word in sys.argv[1:] if word != "long"), "tied")]
    server = Server()
    server.start()
    try:
        shape(server, enroll_all())
    finally:
        server.kill()


main()
