#!/usr/bin/env python3
"""Runs the largest line that the app allows on the built server, with two weeks fully booked.

It adds up each person's strain by itself, and prints the slowest time for each kind of call.
"""
import collections, datetime, http.client, json, os, subprocess, time, uuid

STATIONS, ROUNDS, PEOPLE, DAYS = 40, 12, 60, 14
BODY_PARTS = ["wrists", "shoulders", "back"]
ADMIN = {"email": "admin@example.com", "password": "a-long-test-password"}

session = {}
slowest = collections.defaultdict(float)


class Refused(Exception):
    pass


def call(export, **arguments):
    headers = {"Content-Type": "application/json", "Idempotency-Key": str(uuid.uuid4()), **session}
    connection = http.client.HTTPConnection("127.0.0.1", int(os.environ["PORT"]), timeout=60)
    began = time.monotonic()
    connection.request("POST", f"/_calls/{export}", json.dumps(arguments), headers)
    reply = connection.getresponse()
    body = reply.read()
    connection.close()
    slowest[export] = max(slowest[export], time.monotonic() - began)
    if reply.status == 400:
        raise Refused(json.loads(body))
    assert reply.status == 200, (export, reply.status, body)
    if cookie := reply.getheader("Set-Cookie"):
        session["Cookie"] = cookie.split(";")[0]
    return json.loads(body)


def sign_in():
    for _ in range(300):
        try:
            return call("account/sign_in", **ADMIN)
        except ConnectionError:
            time.sleep(0.1)
    raise SystemExit("The server didn't start.")


def agree_to(export, **arguments):
    """Returns the question, if there was one."""
    try:
        call(export, consent=None, **arguments)
    except Refused as refusal:
        call(export, consent={"code": refusal.args[0]["code"]}, **arguments)
        return refusal.args[0]["message"]


def set_limits(limit):
    change = {"was": call("line/current")["limits"], "now": dict.fromkeys(BODY_PARTS, limit)}
    agree_to("line/set_limits", change=change)


def set_up(today):
    rounds = [{"starts": f"{6 + i:02}:00:00", "ends": f"{6 + i:02}:50:00"} for i in range(ROUNDS)]
    change = {"was": call("line/current")["schedule"], "now": {"time_zone": "UTC", "rounds": rounds}}
    call("line/set_schedule", consent=None, change=change)
    set_limits(50)

    stations = []
    for i in range(STATIONS):
        ratings = {"wrists": i % 10, "shoulders": i * 3 % 10, "back": i * 7 % 10}
        details = {"name": f"Station {i}", "ratings": ratings, "lapse_days": 30}
        stations.append(call("stations/add", details=details))

    for i in range(PEOPLE - 1):
        call("people/invite", name=f"Operator {i}", email=f"op{i}@example.com", role="operator")
    for i, person in enumerate(call("people/list")):
        for j, station in enumerate(stations[i % 4 :: 4]):
            since = today - datetime.timedelta((i + j) % 16)
            call("skills/sign_off", operator_id=person["id"], station_id=station, since=str(since))


def cells(date, kind):
    for row in call("board/of_day", chosen=date)["rows"]:
        for cell in row["cells"]:
            if isinstance(cell, dict) and cell.get(kind):
                yield row, cell[kind]


def check_day(date, limit, least_turns):
    held = list(cells(date, "held"))
    totals = collections.Counter()
    for row, holder in held:
        for part in BODY_PARTS:
            totals[holder["name"], part] += row["ratings"][part]
    assert len(held) >= least_turns, (date, len(held))
    assert max(totals.values()) <= limit, (date, totals.most_common(1))


def check_cover(date):
    """Compares some turns' lists with those that they get once their holders are taken off."""
    for _, holder in list(cells(date, "held"))[::60]:
        booking = holder["booking"]
        turn, holder_id = {"date": date, "slot": booking["slot"]}, booking["operator_id"]
        cover = call("cover/of_turn", **turn, holder_id=holder_id)["choices"]
        call("turns/release", seen=booking)
        once_open = call("suggestions/for_turn", **turn)
        call("turns/assign", **turn, operator_id=holder_id)
        assert cover["available"] == [it for it in once_open["available"] if it["workload"]["id"] != holder_id]
        assert cover["unavailable"] == once_open["unavailable"]
        assert len(cover["available"]) + len(cover["unavailable"]) == PEOPLE - 1


def plan_a_last_day(date):
    """Gives everyone all the other stations, with this part-booked day as their last."""
    set_limits(50)
    since = str(datetime.date.fromisoformat(date) - datetime.timedelta(30))
    matrix = call("skills/matrix")
    for person in matrix["people"]:
        held = {skill["station_id"] for skill in person["skills"]}
        for station in matrix["stations"]:
            if station["id"] not in held:
                call("skills/sign_off", operator_id=person["id"], station_id=station["id"], since=since)

    picks = [suggestion for _, suggestion in cells(date, "assignable")]
    call("turns/assign_all", date=date, assignments=[pick["assignment"] for pick in picks])
    check_day(date, limit=50, least_turns=STATIONS * ROUNDS)
    assert picks and all(pick.get("lapses_in") == 0 for pick in picks)


def plan_around_absences(today, dates):
    """Closes the weekends, and sends a fifth of the crew away for months, a few days apart."""
    was = call("closed_days/current")["weekdays"]
    agree_to("closed_days/set_weekdays", change={"was": was, "now": was[:5]})
    first_days = {}
    for i, person in enumerate(call("people/list")[::5]):
        first_days[person["id"]] = str(today + datetime.timedelta(i))
        span = {"first_day": first_days[person["id"]], "last_day": str(today + datetime.timedelta(365 - 25 * i))}
        agree_to("absences/record", operator_id=person["id"], span=span)

    for date in dates:
        assignments = [suggestion["assignment"] for _, suggestion in cells(date, "assignable")]
        call("turns/assign_all", date=date, assignments=assignments)
        at_work = {holder["booking"]["operator_id"] for _, holder in cells(date, "held")}
        assert all(date < first_days[id] for id in at_work & first_days.keys()), date
        if datetime.date.fromisoformat(date).weekday() < 5:
            check_day(date, limit=50, least_turns=PEOPLE * 4)
        else:
            assert not at_work, date
    call("skills/matrix")


def replace_someone(dates):
    """Renames someone who has turns and every qualification, and then withdraws them."""
    date = next(date for date in dates if any(cells(date, "held")))
    booked = {holder["booking"]["operator_id"] for _, holder in cells(date, "held")}
    person = next(it for it in call("people/list") if it["is_invited"] and it["id"] in booked)
    told = agree_to("people/invite", name="Di", email=person["email"], role="operator")
    assert told.startswith(f"{person['name']} is still invited"), told
    told = agree_to("people/withdraw", id=person["id"])
    assert told.startswith(f"Di has {STATIONS} qualifications") and "would no longer fit" in told, told
    assert all(holder["name"] != "Di" for _, holder in cells(date, "held"))


def mark_a_round(date):
    """Enters a whole round late, and marks one turn and then the rest."""
    stations = call("stations/list")
    stations.append(stations.pop(0))  # Each gets a station from plan_a_last_day, signed off long ago.
    assignments = [
        {"slot": {"round": 0, "station_id": station["id"]}, "operator_id": person["id"]}
        for station, person in zip(stations, call("people/list"))
    ]
    call("turns/assign_all", date=date, assignments=assignments)
    first, *rest = [turn["holder"]["booking"] for turn in call("marks/waiting")[0]["turns"]]
    call("marks/mark_one", seen=first)
    call("marks/mark_worked", date=date, seen=rest)
    assert sum(holder["booking"]["is_worked"] for _, holder in cells(date, "held")) == STATIONS


def shorten_the_rounds(date):
    was, held = call("line/current")["schedule"], len(list(cells(date, "held")))
    rounds = [{**it, "ends": it["ends"].replace(":50:", ":45:")} for it in was["rounds"]]
    call("line/set_schedule", consent=None, change={"was": was, "now": {**was, "rounds": rounds}})
    assert len(list(cells(date, "held"))) == held


def print_times():
    for export, seconds in slowest.items():
        print(f"{export}: {seconds * 1000:.0f} ms")
    slowest.clear()


def main():
    sign_in()
    today = datetime.date.fromisoformat(call("board/of_day", chosen=None)["today"])
    set_up(today)
    dates = [str(today + datetime.timedelta(i)) for i in range(1, DAYS + 1)]
    for date in dates:
        assignments = [suggestion["assignment"] for _, suggestion in cells(date, "assignable")]
        call("turns/assign_all", date=date, assignments=assignments)
        check_day(date, limit=50, least_turns=STATIONS * ROUNDS)

    call("skills/matrix")
    call("marks/waiting_count")
    call("agenda/of_person", chosen_id=None)
    call("workloads/of_day", chosen=dates[0])

    # No rating is over 9, so everyone keeps at least three turns.
    set_limits(27)
    for date in dates:
        check_day(date, limit=27, least_turns=PEOPLE * 3)

    plan_a_last_day(dates[-1])
    check_cover(dates[-1])
    print_times()

    print("With absences and closed days:")
    plan_around_absences(today, dates)
    mark_a_round(str(today - datetime.timedelta(1)))
    shorten_the_rounds(dates[-1])
    replace_someone(dates)
    print_times()


settings = {"ADMIN_EMAIL": ADMIN["email"], "ADMIN_PASSWORD": ADMIN["password"], "SMTP": "log"}
with open("server.log", "w") as log:
    server = subprocess.Popen([os.environ["PROGRAM"]], env=os.environ | settings, stdout=log, stderr=log)
    try:
        main()
    finally:
        server.terminate()
        server.wait()
