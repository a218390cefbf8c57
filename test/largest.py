#!/usr/bin/env python3
# Fills the built server with 200 offices that have the fullest schedules allowed, and then asks for
# the costliest plan and calendar: 30 offices, under the most possible dates. It asks again once
# each office has a night that runs into its ordinary hours, and then with the most closures that the
# ministry can have, each of which exempts most of the offices. Last, it asks which offices are open
# now, when none opens for 60 days.
import json, os, subprocess, time, urllib.request

url, cookie = os.environ["URL"], ""


def call(path, **arguments):
    global cookie
    headers = {"content-type": "application/json", "origin": url, "cookie": cookie}
    request = urllib.request.Request(f"{url}/_calls/{path}", json.dumps(arguments).encode(), headers)
    with urllib.request.urlopen(request, timeout=20) as reply:
        for header in reply.headers.get_all("set-cookie", []):
            cookie += header.split(";")[0] + "; "
        return json.loads(reply.read() or "null")


def wait_for_server():
    for _ in range(200):
        try:
            return urllib.request.urlopen(f"{url}/healthz", timeout=5)
        except OSError:
            time.sleep(0.1)
    raise SystemExit("the server didn't start")


def shifts(first_id, closing_minute):
    days = ["sunday", "monday", "tuesday", "wednesday", "thursday", "friday", "saturday"]
    return [
        {"id": first_id + hour, "days": days, "opens": f"{hour:02}:00", "closes": f"{hour:02}:{closing_minute}"}
        for hour in range(21)
    ]


def add_office(number, editor_id):
    words = {"english": f"Office {number}", "arabic": ""}
    office = call("management/add", profile={"name": words, "location": words})
    call("management/add_editor", id=office, person_id=editor_id)
    holidays = [{"id": i, "reason": "", "from": "2170-01-01", "through": "2170-01-01"} for i in range(100)]
    schedule = {"ordinary": shifts(0, 45), "ramadan": shifts(100, 30), "holidays": holidays}
    call("hours/save", id=office, change={"now": schedule})
    return office


def add_night(listing):
    was = listing["schedule"]
    night = was["ramadan"][0] | {"opens": "21:00", "closes": "01:00"}
    call("hours/save", id=listing["id"], change={"was": was, "now": was | {"ramadan": [night] + was["ramadan"][1:]}})


def timed(path, **arguments):
    began = time.monotonic()
    result = call(path, **arguments)
    print(f"{path} took {time.monotonic() - began:.3f} s")
    return result


settings = {"ADMIN_EMAIL": "coordinator@example.com", "ADMIN_PASSWORD": "a long test password"}
server = subprocess.Popen([os.environ["PROGRAM"]], env=os.environ | settings, stderr=subprocess.DEVNULL)
try:
    wait_for_server()
    call("account/sign_in", email=settings["ADMIN_EMAIL"], password=settings["ADMIN_PASSWORD"])
    coordinator = call("people/list")[0]["id"]
    chosen = [add_office(number, coordinator) for number in range(200)][:30]
    firsts = {"earliest_first": "2027-02-05", "latest_first": "2027-02-11"}
    lasts = {"earliest_last": "2027-03-05", "latest_last": "2027-03-12"}
    call("dates/enter", year=1448, change={"now": firsts | lasts})

    assert len(timed("open_now/report")["lines"]) == 200
    plan = timed("visits/plan", date="2027-02-08", office_ids=chosen)
    hours = range(0, 21 * 60, 60)
    assert len(plan["outcomes"]) == 14 and len(plan["others"]) == 170
    assert plan["together"]["certain"] == [{"from": at, "until": at + 30} for at in hours]
    assert plan["together"]["uncertain"] == [{"from": at + 30, "until": at + 45} for at in hours]

    month = timed("visits/month", shown="2027-02", office_ids=chosen)
    assert [day["outlook"] for day in month] == ["certain"] * 4 + ["partly"] * 6 + ["certain"] * 18

    for listing in call("offices/list"):
        add_night(listing)
    plan = timed("visits/plan", date="2027-03-09", office_ids=chosen)
    assert plan["together"]["certain"] == [{"from": at, "until": at + (30 if at else 45)} for at in hours]
    assert plan["together"]["uncertain"] == (
        [{"from": 45, "until": 60}]
        + [{"from": at + 30, "until": at + 45} for at in hours[1:]]
        + [{"from": 21 * 60, "until": 24 * 60}]
    )

    month = timed("visits/month", shown="2027-03", office_ids=chosen)
    assert [day["outlook"] for day in month] == ["certain"] * 5 + ["partly"] * 8 + ["certain"] * 18

    call("adha_dates/enter", year=1448, change={"now": {"earliest": "2027-05-14", "latest": "2027-05-20"}})
    exempt = [listing["id"] for listing in call("offices/list") if listing["id"] not in chosen]
    adha = {"reason": "W" * 100, "period": {"adha": {"from_day": 1, "through_day": 20}}, "exempt_ids": exempt}
    ids = [call("closures/add", closure=adha) for _ in range(100)]
    assert len(timed("closures/list")) == 100
    assert timed("visits/plan", date="2027-03-09", office_ids=chosen)["together"] == plan["together"]
    plan = timed("visits/plan", date="2027-05-08", office_ids=chosen)
    assert len(plan["outcomes"]) == 7 and plan["together"]["certain"] == []
    assert [(it["is_sure"], len(it["reasons"])) for it in plan["shut"]] == [(False, 100)] * 30
    month = timed("visits/month", shown="2027-05", office_ids=chosen)
    assert [day["outlook"] for day in month] == (
        ["certain"] * 4 + ["depends"] * 6 + ["closed"] * 14 + ["depends"] * 6 + ["certain"]
    )

    # With no day left, the search for the next one runs through all 60.
    all_year = adha | {"period": {"dates": {"from": "2170-01-01", "through": "2170-12-31", "is_yearly": True}}}
    timed("closures/update", id=ids[-1], change={"was": adha, "now": all_year})
    assert timed("visits/plan", date="2171-01-01", office_ids=chosen).get("next_certain_day") is None
    timed("management/remove", seen={"id": exempt[-1], "name": {"english": "Office 199", "arabic": ""}})
    assert all(it["closure"]["exempt_ids"] == exempt[:-1] for it in call("closures/list"))

    # Every closure is tried for every day of every office, and only the last one shuts it.
    year = time.gmtime().tm_year
    for listed in call("closures/list"):
        dates = {"from": "2170-01-01", "through": "2170-01-01", "is_yearly": True}
        if listed["id"] == ids[-1]:
            dates = {"from": f"{year}-01-01", "through": f"{year + 2}-12-31"}
        closure = adha | {"period": {"dates": dates}, "exempt_ids": []}
        call("closures/update", id=listed["id"], change={"was": listed["closure"], "now": closure})
    assert [it["status"] for it in timed("open_now/list")] == ["closed"] * 199
    assert timed("open_now/one", id=chosen[0])["status"] == "closed"
    assert timed("open_now/report")["lines"] == call("open_now/list")
    assert timed("open_now/report", only=chosen[0])["lines"] == [call("open_now/one", id=chosen[0])]
finally:
    server.terminate()
    server.wait()
