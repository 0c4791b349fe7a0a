#!/usr/bin/env python3
"""Runs the built server with no mail settings, a board of 3,000 bars, the largest sizes, a
bar that's retired with 2,000 requests, as many needs, grades and requests as are allowed, and a
mark on every bar."""
import os
import time

from served import PASSWORD, Person, serving

BARS = 3000
REQUESTS = 2000
PORT = int(os.environ["PORT"])
admin = Person(PORT, "admin")
call = admin.call


def timed(name, **arguments):
    start = time.monotonic()
    result = call(name, **arguments)
    print(f"{name}: {(time.monotonic() - start) * 1000:.0f} ms")
    return result


def fill_and_search():
    call("shops/set_up", details={"name": "North", "town": "Karad", "phone": "1", "saw_width": 20})
    for i in range(BARS):
        diameter = (100_000 - i) / 100
        call("bars/add", details={"grade": "en8", "diameter": diameter, "length": 12_000})

    assert len(timed("bars/board")) == BARS
    shaft = {"grade": "en8", "diameter": 480, "length": 11_000}
    shaft |= {"turning_allowance": 500, "cutting_allowance": 500}
    found = timed("search/suggest", wanted=shaft)
    assert found["suggestions"][0]["listing"]["number"] == 2001 and found["more"] == 1981

    seen = {"number": 2001, "grade": "en8", "diameter": 980}
    wanted = {"length": 11_500, "purpose": "Roller shaft"}
    timed("requests/agree", id=call("requests/ask", seen=seen, shaft=shaft, wanted=wanted), reply="")
    assert call("bars/one", number=2001)["stock"]["length"] == 480


def flood_and_retire():
    seen = {"number": 1, "grade": "en8", "diameter": 1000}
    wanted = {"length": 1, "purpose": "Shim"}
    ids = [call("requests/ask", seen=seen, shaft=None, wanted=wanted) for _ in range(REQUESTS)]
    for request_id in ids[:500]:
        call("requests/agree", id=request_id, reply="")

    left = REQUESTS - 500
    assert dict(timed("marks/by_bar")) == {1: {"count": left, "total": left, "is_short": True}}
    timed("retiring/retire", seen={"number": 1, "touched": REQUESTS})
    assert sum(request["is_warned"] for request in call("request_lists/closed")) == REQUESTS
    assert len(call("bars/rack")) == BARS - 1


def keep_needs():
    shaft = {"grade": "en9", "diameter": 470, "length": 11_000}
    shaft |= {"turning_allowance": 500, "cutting_allowance": 500}
    need = {"shaft": shaft, "other_grades": ["en8", "en19", "en24"] * 1000}
    ids = [call("needs/save", **need, reason={"purpose": "Ø" * 100}) for _ in range(30)]
    assert timed("needs/suggestions", id=ids[0])["more"] == BARS - 2 - 20

    bars = [{"number": n, "grade": "en8", "diameter": (100_001 - n) / 100} for n in range(2, 7)]
    asked = [[call("needs/ask", id=it, seen=bar, length=11_500) for bar in bars] for it in ids]
    timed("requests/agree", id=asked[0][0], reply="")
    timed("needs/cancel", id=ids[1])
    endings = [request["status"] for request in timed("request_lists/for_need", id=ids[0])]
    assert endings == ["agreed"] + ["withdrawn"] * 4
    assert len(call("request_lists/open")) == 2 + 28 * 5  # with the roller shaft's piece
    timed("bars/add", details={"grade": "en24", "diameter": 1000, "length": 12_000})
    assert [it["id"] for it in timed("needs/list")] == [ids[0], *ids[2:], ids[1]]


def mark_every_bar():
    wanted = {"length": 12_000, "purpose": "Roller shaft"}
    bars = [bar for bar in call("bars/rack") if bar["stock"]["length"] == 12_000]
    for bar in bars:
        seen = {"number": bar["number"]} | {it: bar["stock"][it] for it in ("grade", "diameter")}
        for _ in range(2):
            call("requests/ask", seen=seen, shaft=None, wanted=wanted)

    marks = dict(timed("marks/by_bar"))
    assert len(marks) == BARS - 1  # One was added, and bars 1 and 2001 have none.
    assert marks[3] == {"count": 28 + 2, "total": 28 * 11_500 + 24_000, "is_short": True}
    assert marks[BARS] == {"count": 2, "total": 24_000, "is_short": True}


settings = {"ADMIN_EMAIL": admin.email, "ADMIN_PASSWORD": PASSWORD}
with serving(os.environ["PROGRAM"], PORT, "server.log", **settings):
    admin.sign_in()
    fill_and_search()
    flood_and_retire()
    keep_needs()
    mark_every_bar()
