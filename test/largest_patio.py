#!/usr/bin/env python3
"""Starts the built server with no data, fills a patio with 200 pots, reads its plan and its
warning, marks them all as wilting, shelters them all by mistake, and ticks off as much as one person
may in a day."""
import datetime, http.client, json, os, pathlib, re, subprocess, tempfile, time, uuid


class Refused(Exception):
    pass


class Client:
    def __init__(self, port):
        self.port, self.cookie = port, ""

    def call(self, export, **arguments):
        connection = http.client.HTTPConnection("127.0.0.1", self.port, timeout=20)
        connection.request("POST", f"/_calls/{export}", json.dumps(arguments), {
            "content-type": "application/json",
            "origin": f"http://127.0.0.1:{self.port}",
            "cookie": self.cookie,
            "idempotency-key": str(uuid.uuid4()),
        })
        reply = connection.getresponse()
        body = reply.read()
        if reply.status == 400:
            raise Refused(json.loads(body)["message"])
        assert reply.status < 300, (export, reply.status, body)
        self.cookie = reply.getheader("set-cookie", self.cookie).split(";")[0]
        return json.loads(body) if body else None


def wait_for(log, pattern):
    for _ in range(300):
        if found := re.search(pattern, log.read_text()):
            return found[1]
        time.sleep(0.1)
    raise TimeoutError(f"the server never logged {pattern}:\n{log.read_text()}")


def check_largest_patio(maya, patio):
    for number in range(200):
        details = {"name": f"Pot {number}", "effort": 1, "is_out_of_reach": number % 4 == 0}
        maya.call("pots/add", patio_id=patio, details=details, last_watered=None)

    today = datetime.date.fromisoformat(maya.call("patios/overview", patio_id=patio)["today"])
    visit = str(today + datetime.timedelta(days=41))
    maya.call("calendar/set_visit", patio_id=patio, day=visit, is_coming=True)

    started = time.monotonic()
    plan = maya.call("plans/today", patio_id=patio)["plan"]
    ahead = maya.call("plans/ahead", patio_id=patio)
    print(f"The plan and a six-week forecast took {time.monotonic() - started:.3f} s.")
    assert (len(plan["round"]), len(plan["for_helper"]["dry"])) == (99, 101)
    assert ahead["next_visit"]["day"] == visit


def check_longest_time_away(maya, patio):
    """She rests for all 42 days, so every pot is dry until the one more visit that's suggested."""
    today = datetime.date.fromisoformat(maya.call("patios/overview", patio_id=patio)["today"])
    run = {"first": str(today), "last": str(today + datetime.timedelta(days=41))}
    maya.call("calendar/set_limits", patio_id=patio, limit=0, **run)
    assert len(maya.call("calendar/marks", patio_id=patio)["chosen_limits"]) == 42

    started = time.monotonic()
    warning = maya.call("plans/warning", patio_id=patio)
    print(f"The warning took {time.monotonic() - started:.3f} s.")
    assert [pot["days"] for pot in warning["pots"]] == [14] * 200
    tomorrow = str(today + datetime.timedelta(days=1))
    assert warning["best_visit"] == {"day": tomorrow, "days_saved": 200 * 3}
    maya.call("calendar/set_limits", patio_id=patio, limit=99, **run)


def check_all_wilting(maya, patio):
    """Pago Pago is 25 hours behind Kiritimati, so the move between them takes every mark back."""
    def count_wilting():
        return sum(pot["is_wilting"] for pot in maya.call("pots/list", patio_id=patio))

    maya.call("patios/set_zone", patio_id=patio, zone="Pacific/Kiritimati")
    ids = [pot["id"] for pot in maya.call("pots/list", patio_id=patio)]
    for pot_id in ids:
        maya.call("wilting/set", patio_id=patio, pot_id=pot_id, is_wilting=True)

    started = time.monotonic()
    maya.call("patios/set_zone", patio_id=patio, zone="Pacific/Pago_Pago")
    plan = maya.call("plans/today", patio_id=patio)["plan"]
    warning = maya.call("plans/warning", patio_id=patio)
    print(f"Moving 200 marks, the plan and the warning took {time.monotonic() - started:.3f} s.")
    assert (count_wilting(), len(plan["round"]), len(warning["pots"])) == (200, 99, 101)

    maya.call("calendar/set_visit", patio_id=patio, day=plan["day"], is_coming=True)
    waiting = maya.call("plans/warning", patio_id=patio)["waiting"]
    assert [pot["id"] for pot in waiting] == [pot["id"] for pot in plan["for_helper"]["dry"]]
    maya.call("calendar/set_visit", patio_id=patio, day=plan["day"], is_coming=False)

    for pot_id in ids:
        maya.call("wilting/set", patio_id=patio, pot_id=pot_id, is_wilting=False)
    maya.call("patios/set_zone", patio_id=patio, zone="UTC")
    assert count_wilting() == 0


def check_all_sheltered_by_mistake(maya, patio):
    """Every pot has had 14 days of rain, is saved as sheltered, and is put back."""
    def pots():
        return maya.call("pots/list", patio_id=patio)

    def set_shelter(pot, is_sheltered):
        after = {**pot["details"], "is_sheltered": is_sheltered}
        change = {"was": pot["details"], "now": after}
        maya.call("pots/update", patio_id=patio, pot_id=pot["id"], change=change)
        return {**pot, "details": after}

    # It's about noon in this zone, so the day can't end partway through.
    hours_behind = datetime.datetime.now(datetime.timezone.utc).hour - 12
    maya.call("patios/set_zone", patio_id=patio, zone=f"Etc/GMT{hours_behind:+}")
    today = datetime.date.fromisoformat(maya.call("patios/overview", patio_id=patio)["today"])
    for ago in range(14):
        day = str(today - datetime.timedelta(days=ago))
        maya.call("calendar/set_rain", patio_id=patio, day=day, has_rained=True)

    before, started = pots(), time.monotonic()
    for pot in [set_shelter(pot, True) for pot in before]:
        set_shelter(pot, False)
    print(f"Sheltering 200 pots and putting them back took {time.monotonic() - started:.3f} s.")
    assert pots() == before and all(pot["last_soaking"]["was_rain"] for pot in before)
    maya.call("patios/set_zone", patio_id=patio, zone="UTC")


def check_busiest_day(maya, patio):
    """She may tick off every pot, replace them all, and tick off those, but no more."""
    def tick(pot_id, day):
        maya.call("watering/record", patio_id=patio, pot_id=pot_id, day=day, by_someone_else=True)

    today = maya.call("patios/overview", patio_id=patio)["today"]
    for _ in range(2):
        for pot in maya.call("pots/list", patio_id=patio):
            tick(pot["id"], today)
            maya.call("pots/remove", patio_id=patio, seen={"id": pot["id"], "details": pot["details"]})
            newest = maya.call("pots/add", patio_id=patio, details=pot["details"], last_watered=None)

    try:
        tick(newest, today)
    except Refused as refusal:
        assert "up to 400" in str(refusal), refusal
    diary = maya.call("watering/recent", patio_id=patio)
    assert len(diary) == 400, len(diary)

    yesterday = str(datetime.date.fromisoformat(today) - datetime.timedelta(days=1))
    tick(newest, yesterday)


with tempfile.TemporaryDirectory() as folder:
    port, log = int(os.environ["PORT"]), pathlib.Path(folder, "log")
    settings = {**os.environ, "SMTP": "log", "DATA": f"{folder}/data"}
    with log.open("w") as output:
        server = subprocess.Popen([os.environ["PROGRAM"]], env=settings, stdout=output, stderr=output)
    try:
        wait_for(log, r"(ready) \d+")
        maya = Client(port)
        account = {"name": "Maya", "email": "maya@example.com", "password": "a-long-password"}
        maya.call("account/join", code=None, **account)
        maya.call("account/join", code=wait_for(log, r"mail: +(\w+-\w+-\w+)"), **account)
        patio = maya.call("patios/set_up", zone="UTC", usual_limit=99)
        check_largest_patio(maya, patio)
        check_longest_time_away(maya, patio)
        check_all_wilting(maya, patio)
        check_all_sheltered_by_mistake(maya, patio)
        check_busiest_day(maya, patio)
    finally:
        server.terminate()
        server.wait()
