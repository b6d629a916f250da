#!/usr/bin/env python3
"""Runs the built server on the largest job that it allows, and with estimators quoting at once."""
import concurrent.futures
import html
import http.cookiejar
import json
import os
import re
import subprocess
import time
import urllib.error
import urllib.parse
import urllib.request
from fractions import Fraction

URL = os.environ["URL"]


class Client:
    def __init__(self, name):
        cookies = urllib.request.HTTPCookieProcessor(http.cookiejar.CookieJar())
        self.opener = urllib.request.build_opener(urllib.request.ProxyHandler({}), cookies)
        self.api("/api/login", {"name": name, "password": f"{name}-password"})

    def send(self, path, body=None, kind="application/json", status=200, key=None):
        headers = {"content-type": kind} | ({"idempotency-key": key} if key else {})
        request = urllib.request.Request(URL + path, body and body.encode(), headers)
        try:
            reply = self.opener.open(request, timeout=60)
        except urllib.error.HTTPError as refusal:
            reply = refusal
        text = reply.read().decode()
        assert reply.status == status, (path, reply.status, text[-500:])
        return text

    def api(self, path, value=None, status=200, key=None):
        return json.loads(self.send(path, value and json.dumps(value), status=status, key=key))


def timed(what, action):
    start = time.monotonic()
    result = action()
    print(f"{what}: {time.monotonic() - start:.2f} s")
    return result


def printed_cents(page):
    amounts = re.findall(r'<td class="number">\$([0-9,.]+)<', page)
    return [int(re.sub("[,.]", "", amount)) for amount in amounts]


def largest_job(admin):
    name = "\N{BROOM}" * 200
    rate = admin.api("/api/rates", {"name": name, "cents_per_sq_ft": 100_000}, 201)["id"]

    # A saw of 200 corners, whose area is also the sum of the trapezoids under its teeth.
    teeth = [(-100_000 + 1015 * i, 100_000 if i % 2 else -99_998) for i in range(198)]
    corners = teeth + [(teeth[-1][0], -100_000), (-100_000, -100_000)]
    area = sum(Fraction((b[0] - a[0]) * (a[1] + b[1] + 200_000), 2) for a, b in zip(teeth, teeth[1:]))
    price = int(area * 100_000 / 144 + Fraction(1, 2))

    room = {"name": name, "rate_id": rate, "corners": [{"x": x, "y": y} for x, y in corners]}
    job = {"customer": name, "address": name, "rooms": [room] * 200}
    quote = timed("API", lambda: admin.api("/api/quotes", job, 201, key="largest"))
    assert quote["rooms"][199]["area_sq_in"] == area and quote["total_cents"] == 200 * price
    assert admin.api(f"/api/quotes/{quote['id']}") == quote
    assert admin.api("/api/quotes", job, 201, key="largest") == quote

    page = timed("print", lambda: admin.send(f"/quotes/{quote['id']}"))
    assert printed_cents(page) == [price] * 200 + [200 * price]
    assert timed("copy", lambda: admin.send(f"/quotes/{quote['id']}/copy")).count("<polygon") == 200

    typed = [("name", name), ("rate", rate), ("corners", " ".join(f"{x},{y}" for x, y in corners))]
    form = urllib.parse.urlencode([("customer", name), ("listed_rates", f"{rate}:100000"), ("save", "true")] + typed * 200)
    page = timed("form", lambda: admin.send("/quotes", form, "application/x-www-form-urlencoded"))
    assert printed_cents(page) == [price] * 200 + [200 * price]

    stale = form.replace("%3A100000", "%3A99999")
    page = timed("changed rate", lambda: admin.send("/quotes", stale, "application/x-www-form-urlencoded", 422))
    assert page.count("went from $999.99 to $1,000.00") == 1 and page.count("<polygon") == 200

    # Each room's exact price ends in part of a cent, so the odd cents have to be shared out.
    exact = Fraction(price * 87, 100)
    total = int(200 * exact + Fraction(1, 2))
    spare = total - 200 * int(exact)
    assert 0 < spare < 200
    amounts = [int(exact) + 1] * spare + [int(exact)] * (200 - spare) + [total]

    quote = timed("13% off, API", lambda: admin.api("/api/quotes", job | {"discount_percent": 13}, 201))
    assert [room["price_cents"] for room in quote["rooms"]] + [quote["total_cents"]] == amounts
    assert quote["saving_cents"] == 200 * price - total
    form += "&discount_percent=13%25"
    page = timed("13% off, form", lambda: admin.send("/quotes", form, "application/x-www-form-urlencoded"))
    assert printed_cents(page) == amounts and page.count("<small>was $") == 200
    page = timed("13% off, copy", lambda: admin.send(f"/quotes/{quote['id']}/copy"))
    assert [int(re.sub("[,.]", "", a)) for a in re.findall(r"<b>\$([0-9,.]+)<", page)] == amounts[:200]

    room["corners"].insert(1, {"x": -99_999, "y": 0})
    assert admin.api("/api/quotes", job, 422)["code"] == "too_many_corners"


def largest_measured_job(admin):
    name = "\N{BUCKET}" * 200
    rate = admin.api("/api/rates", {"name": name, "cents_per_sq_ft": 144}, 201)["id"]

    # A saw of 200 walls, whose 98 teeth are each 24 inches wide and 12 high. It's filled out with a
    # space that takes three bytes, and so nine in a form.
    space = "\N{EM SPACE}"
    walls = ["R1′+U1′", "D1′+R1′"] * 98 + ["R2′", "D10′", "L198′", "close"]
    walk = space.join(walls).ljust(4000, space)
    price = 98 * 144 + 198 * 12 * 120

    def send_both_ways(what, text, api_status, form_status):
        job = {"customer": name, "rooms": [{"name": name, "rate_id": rate, "measured": text}] * 200}
        typed = [("name", name), ("rate", rate), ("corners", text)]
        form = urllib.parse.urlencode([("customer", name), ("listed_rates", f"{rate}:144"), ("save", "true")] + typed * 200)
        kind = "application/x-www-form-urlencoded"
        return (
            timed(f"{what}, API", lambda: admin.api("/api/quotes", job, api_status, key=what)),
            timed(f"{what}, form", lambda: admin.send("/quotes", form, kind, form_status)),
        )

    quote, page = send_both_ways("measured", walk, 201, 200)
    assert printed_cents(page) == [price] * 200 + [200 * price] and quote["total_cents"] == 200 * price
    assert all(room["measured"] == walk and len(room["corners"]) == 200 for room in quote["rooms"])
    assert admin.api(f"/api/quotes/{quote['id']}") == quote
    page = timed("measured, copy", lambda: admin.send(f"/quotes/{quote['id']}/copy"))
    assert html.unescape(page).count(f">{walk}</textarea>") == 200

    refusal, page = send_both_ways("open", "R1′ " * 1000, 422, 422)
    assert refusal["code"] == "not_closed" and page.count('class="gap"') == 200
    refusal, page = send_both_ways("long", walk + space, 422, 422)
    assert refusal["code"] == "bad_measurement" and page.count("at most 4,000 characters") == 200


def most_crowded_sketches(admin):
    rate = admin.api("/api/rates", {"name": "Dry", "cents_per_sq_ft": 1}, 201)["id"]

    # A comb of long slanted teeth. Each place that's tried for a length is near many walls.
    teeth = [(400 * i + (60_000 if i % 2 else 0), 100_000 if i % 2 else 100) for i in range(-100, 98)]
    corners = teeth + [(100_000, 0), (-100_000, 0)]
    room = {"name": "Comb", "rate_id": rate, "corners": [{"x": x, "y": y} for x, y in corners]}
    quote = admin.api("/api/quotes", {"customer": "Comb", "rooms": [room] * 200}, 201)
    assert timed("crowded, print", lambda: admin.send(f"/quotes/{quote['id']}")).count("<polygon") == 200
    assert timed("crowded, copy", lambda: admin.send(f"/quotes/{quote['id']}/copy")).count("<polygon") == 200


def many_at_once(admin):
    rate = admin.api("/api/rates", {"name": "Steam", "cents_per_sq_ft": 144}, 201)["id"]

    def work(name):
        admin.api("/api/people", {"name": name, "password": f"{name}-password", "role": "estimator"}, 201)
        estimator = Client(name)
        for width in range(1, 41):
            corners = [{"x": x, "y": y} for x, y in [(0, 0), (width, 0), (width, 10), (0, 10)]]
            rooms = [{"name": "Den", "rate_id": rate, "corners": corners}] * 3
            estimator.api("/api/quotes", {"customer": name, "rooms": rooms}, 201)
        own = estimator.api("/api/quotes?sort=total")["items"]
        assert [(q["customer"], q["total_cents"]) for q in own] == [(name, 30 * w) for w in range(1, 41)]

    with concurrent.futures.ThreadPoolExecutor(8) as pool:
        timed("320 quotes", lambda: list(pool.map(work, [f"estimator{n}" for n in range(8)])))
    assert len(admin.api("/api/quotes?filter=total%3D12.00")["items"]) == 8


settings = dict(os.environ, ADMIN_NAME="admin", ADMIN_PASSWORD="admin-password")
server = subprocess.Popen([os.environ["PROGRAM"]], env=settings, stdout=subprocess.PIPE, text=True)
try:
    assert "ready" in server.stdout.readline()
    largest_job(Client("admin"))
    largest_measured_job(Client("admin"))
    most_crowded_sketches(Client("admin"))
    many_at_once(Client("admin"))
finally:
    server.terminate()
    server.wait()
