#!/usr/bin/env python3
"""Runs two copies of the built server on one database, fills it to its quotas, and races orders
for water and for room. Then it corrects the books and stops a release during a busy day, four times
or with --all-orders every hour.

It places 500 orders, or with --all-orders one at every gate and a district's whole quota.
With --crowded it instead sends 15,000 orders down the whole canal at once, and limits every stretch.
"""
import contextlib, datetime, http.client, json, os, subprocess, sys, threading, time
from concurrent.futures import ThreadPoolExecutor

DISTRICTS, STRETCHES, GATES, OPEN_ORDERS, POINTS = 500, 2_000, 5_000, 10_000, 20_001
MAX_VOLUME = 10**12
RACERS = range(10, 50)  # the positions of forty districts, and of their gates
ALL_ORDERS = "--all-orders" in sys.argv
CROWDED = "--crowded" in sys.argv
OPERATOR = "the-operator-token-for-this-script"
PORTS = [int(os.environ["PORT"]), int(os.environ["PORT"]) + 1]
STARTED = datetime.datetime.now(datetime.timezone.utc)
TODAY = STARTED.date()
FLOOD = {"inflow": MAX_VOLUME, "outlet": 10**11 + 7, "spillway": 9 * 10**11 + 1}
local = threading.local()


def day(offset):
    return str(TODAY + datetime.timedelta(days=offset))


def send(method, path, body=None, token=OPERATOR, copy=0):
    connections = local.__dict__.setdefault("connections", {})
    if copy not in connections:
        connections[copy] = http.client.HTTPConnection("127.0.0.1", PORTS[copy], timeout=300)
    headers = {"authorization": f"Bearer {token}", "content-type": "application/json"}
    connections[copy].request(method, path, body and json.dumps(body), headers)
    reply = connections[copy].getresponse()
    return reply.status, json.loads(reply.read() or "null")


def call(method, path, body=None, token=OPERATOR):
    status, reply = send(method, path, body, token)
    assert status < 300, (method, path, status, reply)
    return reply


def timed(method, path, body=None, token=OPERATOR):
    start = time.monotonic()
    reply = call(method, path, body, token)
    print(f"{time.monotonic() - start:6.3f} s  {method} {path}", flush=True)
    return reply


def quick(method, path, body=None, token=OPERATOR):
    """Only --crowded is held to the time, since the other tests may be running beside the rest."""
    start = time.monotonic()
    reply = timed(method, path, body, token)
    assert not CROWDED or time.monotonic() - start < 1, (method, path)
    return reply


def expect_full(path, body, token=OPERATOR):
    status, reply = send("POST", path, body, token)
    assert (status, reply.get("code")) == (409, "over_quota"), (path, status, reply)


def wait_until_up(copy):
    for _ in range(300):
        try:
            return send("GET", "/districts", copy=copy)
        except OSError:
            local.connections.clear()
            time.sleep(0.1)
    raise TimeoutError("the server didn't start")


def lay_out():
    """Makes one long canal, with the first district's first gate at its far end. The other gates
    are near the dam, or with --crowded at that end too."""
    points = [{"level": i - 10_000, "volume": i * MAX_VOLUME // (POINTS - 1)} for i in range(POINTS)]
    timed("PUT", "/survey", {"points": points})
    for i in range(DISTRICTS):
        call("POST", "/districts", {"name": f"district {i}", "space": 10**9 + i * 999_983})
    expect_full("/districts", {"name": "another", "space": 1})

    stretch = {"travel_hours": 1, "seepage_percent": 0.01}
    for i in range(STRETCHES):
        call("POST", "/stretches", {**stretch, "name": f"stretch {i}", "upstream_id": i or None})
    expect_full("/stretches", {**stretch, "name": "another"})

    for i in range(GATES):
        gate = {"name": f"gate {i}", "district_id": i % DISTRICTS + 1}
        stretch_id = STRETCHES - i % 23 if CROWDED or i == 0 else i % 23 + 1
        call("POST", "/gates", {**gate, "stretch_id": stretch_id})
    expect_full("/gates", {"name": "another", "district_id": 1, "stretch_id": 1})


def enter_flood():
    timed("POST", "/opening", {"day": day(-2), "level": 9_999.999})
    report = timed("POST", "/days", {"day": day(-1), "level": 9_000.001, **FLOOD})
    assert report["stored"] == 950_000_050_000
    assert sum(entry["closing"] for entry in report["districts"]) == report["stored"]


def race(request, success, refusal):
    """Makes forty requests through both copies at once, of which just seven should fit. `request`
    takes one of RACERS, and the copy to send to."""
    with ThreadPoolExecutor(len(RACERS)) as pool:
        replies = list(pool.map(lambda i: request(i, i % 2), RACERS))
    outcomes = sorted((status, reply.get("code")) for status, reply in replies)
    assert outcomes == [(success, None)] * 7 + [(409, refusal)] * 33, outcomes


def race_orders(token):
    """The district can cover seven of these orders."""
    volume = call("GET", "/districts/2/statement")["available"] * 2 // 15
    order = {"gate_id": 2, "day": day(9), "volume": volume}
    race(lambda _, copy: send("POST", "/orders", order, token, copy), 201, "not_covered")


def order_at_gates(count, tokens):
    def place(i):
        order = {"gate_id": i + 1, "day": day(5 if i else 90), "volume": 10**6}
        return call("POST", "/orders", order, tokens[i % DISTRICTS])

    with ThreadPoolExecutor(8) as pool:
        orders = list(pool.map(place, range(count)))
    assert orders[0]["loss"] > 221_000  # 1 / 0.9999^2000 is 1.2214
    scheduled = sum(timed("GET", f"/schedule/{day(offset)}")["total"] for offset in (4, 5))
    assert scheduled == sum(order["release_volume"] for order in orders[1:])
    timed("GET", f"/deliveries/{day(5)}")


def fill_open_orders(token):
    order = {"gate_id": 3, "day": day(20), "volume": 1_000}
    for _ in range(OPEN_ORDERS - GATES // DISTRICTS - 1):
        call("POST", "/orders", order, token)
    last = timed("POST", "/orders", order, token)
    expect_full("/orders", order, token)
    timed("PATCH", f"/orders/{last['id']}", {"volume": 2_000}, token)
    timed("GET", "/districts/3/statement", token=token)
    timed("GET", "/orders")


def keep_ordering(token, done):
    order = {"gate_id": 4, "day": day(40), "volume": 1_000}
    while not done.wait(0.1):
        status, reply = send("POST", "/orders", order, token, copy=1)
        assert status == 201, (status, reply)


def change_canal(token):
    """Every gate is below the first stretch, so each release moves to the day before.

    Meanwhile a district keeps ordering through the other copy.
    """
    before = [call("GET", f"/schedule/{day(offset)}")["hourly"] for offset in (4, 5, 19, 20)]
    done = threading.Event()
    with ThreadPoolExecutor(1) as pool:
        ordering = pool.submit(keep_ordering, token, done)
        try:
            timed("PATCH", "/stretches/1", {"travel_hours": 25})
        finally:
            done.set()
        ordering.result()
    assert [call("GET", f"/schedule/{day(offset)}")["hourly"] for offset in (3, 4, 18, 19)] == before


def fill_the_room(tokens, stretch_ids):
    """Limits the outlet and `stretch_ids`, and then takes all the room at the farthest gate."""
    for stretch_id in stretch_ids:
        call("POST", "/limits", {"stretch_id": stretch_id, "capacity": MAX_VOLUME})

    # That gate's release starts on one of these days.
    peak = max(max(call("GET", f"/flows/{day(offset)}")["hourly"]) for offset in (5, 6))
    timed("POST", "/limits", {"capacity": peak + 1_000, "first_day": day(5), "last_day": day(6)})
    timed("GET", f"/flows/{day(90)}?stretch_id={STRETCHES}")

    room = quick("GET", f"/gates/1/room/{day(90)}", token=tokens[0])
    assert room["volume"] > 0 and room["limited_by"] == "over_capacity", room
    order = {"gate_id": 1, "day": day(90), "volume": room["volume"] + 1}
    status, reply = send("POST", "/orders", order, tokens[0])
    assert (status, reply.get("code")) == (409, "over_capacity"), (status, reply)
    placed = quick("POST", "/orders", {**order, "volume": room["volume"]}, tokens[0])

    # That order can have its own room again, and no more.
    path = f"/orders/{placed['id']}"
    status, reply = send("PATCH", path, {"volume": room["volume"] + 1}, tokens[0])
    assert (status, reply.get("code")) == (409, "over_capacity"), (status, reply)
    quick("PATCH", path, {"volume": 1}, tokens[0])
    assert quick("PATCH", path, {"volume": room["volume"]}, tokens[0]) == placed


def race_for_room(tokens):
    """Forty districts order through both copies at once, and there's room for seven. Then they
    all move an order to another day that has room for seven."""
    limit = {"stretch_id": 1, "capacity": 7, "first_day": day(50), "last_day": day(60)}
    call("POST", "/limits", limit)

    def place(i, copy):
        order = {"gate_id": i + 1, "day": day(55), "volume": 1}
        return send("POST", "/orders", order, tokens[i], copy)

    race(place, 201, "over_capacity")

    later = {
        i: call("POST", "/orders", {"gate_id": i + 1, "day": day(70), "volume": 1}, tokens[i])
        for i in RACERS
    }

    def move(i, copy):
        path = f"/orders/{later[i]['id']}"
        status, reply = send("PATCH", path, {"day": day(58)}, tokens[i], copy)
        assert call("GET", path) == (reply if status == 200 else later[i])
        return status, reply

    race(move, 200, "over_capacity")


def crowd_the_canal(tokens):
    """Every release overlaps the rest, and passes nearly every stretch."""
    for i in range(15_000):
        order = {"gate_id": i % GATES + 1, "day": day(90), "volume": 10**6 + i}
        call("POST", "/orders", order, tokens[i % DISTRICTS])
    fill_the_room(tokens, range(1, STRETCHES + 1))
    timed("PATCH", "/stretches/1", {"seepage_percent": 0})


def order_for_today(count, tokens):
    """Each release starts today. The first gate is too far, and the third district may be full."""
    def place(i):
        order = {"gate_id": i + 1, "day": day(2), "volume": 10**6}
        return call("POST", "/orders", order, tokens[i % DISTRICTS])

    with ThreadPoolExecutor(8) as pool:
        return list(pool.map(place, [i for i in range(1, count) if i % DISTRICTS != 2]))


def stop_release(order, hour, token, ask):
    """Its district can then order all that the schedule leaves it."""
    stopped = ask("POST", f"/orders/{order['id']}/stop")
    assert stopped == {**order, "stopped_after": hour + 1 - order["release_hour"]}, stopped
    releases = call("GET", f"/schedule/{day(1)}", token=token)["districts"][0]["releases"]
    assert [each["volume"] for each in releases if each["gate_id"] == order["gate_id"]] == [0]

    left = call("GET", f"/schedule/{day(99)}", token=token)["districts"][0]["left"]
    assert ask("GET", f"/districts/{order['district_id']}/statement")["available"] == left
    room = ask("GET", f"/gates/{order['gate_id']}/room/{day(30)}")
    assert room["limited_by"] == "not_covered", room
    if room["volume"]:
        rest = {"gate_id": order["gate_id"], "day": day(30), "volume": room["volume"]}
        ask("POST", "/orders", rest, token)


def correct_through_the_day(shown, orders, tokens):
    """Yesterday's level goes from nearly empty to nearly full and back, which plans all the hours
    to come again."""
    for hour in range(1, 23, 1 if ALL_ORDERS else 7):
        with serving(hour, copies=1):
            ask = timed if hour == 22 else call
            ask("DELETE", f"/days/{day(-1)}")
            ask("POST", "/days", {"day": day(-1), "level": -9_999 if hour % 2 else 9_000, **FLOOD})
            order = next(each for each in orders if each["release_hour"] == hour)
            stop_release(order, hour, tokens[order["district_id"] - 1], ask)
            hourly = ask("GET", f"/schedule/{day(0)}")["hourly"]
            assert hourly[: hour + 1] == shown[: hour + 1], (hour, hourly, shown)
            assert hourly[-1] != shown[-1], (hour, hourly, shown)
            shown = hourly
            ask("GET", f"/schedule/{day(1)}")


@contextlib.contextmanager
def serving(hour, copies):
    """Runs servers whose clock is set so that this script started at `hour` today."""
    ahead = (hour - STARTED.hour) * 60 - STARTED.minute
    offset = f"{'-' if ahead < 0 else '+'}{abs(ahead) // 60:02}:{abs(ahead) % 60:02}"
    settings = {**os.environ, "OPERATOR_TOKEN": OPERATOR, "UTC_OFFSET": offset}
    servers = []
    local.connections = {}
    with open("server.log", "a") as log:
        try:
            for copy, port in enumerate(PORTS[:copies]):
                env = {**settings, "PORT": str(port)}
                servers.append(subprocess.Popen([os.environ["PROGRAM"]], env=env, stderr=log))
                wait_until_up(copy)
            yield
        finally:
            for server in servers:
                server.terminate()
                server.wait()


def main():
    gates = GATES if ALL_ORDERS else DISTRICTS
    with serving(hour=0, copies=2):
        lay_out()
        enter_flood()
        tokens = [call("POST", f"/districts/{i + 1}/token")["token"] for i in range(DISTRICTS)]
        if CROWDED:
            return crowd_the_canal(tokens)
        order_at_gates(gates, tokens)
        race_orders(tokens[1])
        if ALL_ORDERS:
            fill_open_orders(tokens[2])
        change_canal(tokens[3])
        todays_orders = order_for_today(gates, tokens)
        fill_the_room(tokens, range(STRETCHES, 0, -1 if ALL_ORDERS else -10))
        race_for_room(tokens)
        shown = call("GET", f"/schedule/{day(0)}")["hourly"]
    correct_through_the_day(shown, todays_orders, tokens)


main()
