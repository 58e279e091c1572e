#!/usr/bin/env python3
"""Shoots the longest shot that can be planned on the built server, and reads it back after a crash."""
import contextlib
import datetime
import http.client
import json
import os
import subprocess
import time

FRAMES = 10_000
LOGIN = {"email": "director@example.com", "password": "a-long-password"}


@contextlib.contextmanager
def server():
    settings = dict(os.environ, ADMIN_EMAIL=LOGIN["email"], ADMIN_PASSWORD=LOGIN["password"])
    with open("server.log", "a") as log:
        process = subprocess.Popen([os.environ["PROGRAM"]], env=settings, stderr=log)
    try:
        yield Director()
    finally:
        process.kill()
        process.wait()


class Director:
    def __init__(self):
        self.connection = http.client.HTTPConnection("127.0.0.1", int(os.environ["PORT"]), timeout=30)
        self.headers = {"content-type": "application/json", "origin": os.environ["URL"]}
        for _ in range(300):
            with contextlib.suppress(ConnectionRefusedError):
                self.connection.connect()
                break
            time.sleep(0.1)
        self.call("account/sign_in", **LOGIN)

    def call(self, name, **arguments):
        self.connection.request("POST", f"/_calls/{name}", json.dumps(arguments), self.headers)
        reply = self.connection.getresponse()
        body = reply.read()
        assert reply.status == 200, (name, reply.status, body)
        if cookies := reply.headers.get_all("set-cookie"):
            self.headers["cookie"] = "; ".join(cookie.split(";")[0] for cookie in cookies)
        return json.loads(body)


with server() as director:
    plan = {"title": "The whole tide", "target": FRAMES, "cutoff": "2999-01-01T00:00:00Z"}
    shot = director.call("shots/start", plan=plan)
    for number in range(1, FRAMES + 1):
        tap = {"number": number, "rewinds_seen": 0}
        if number % 2:  # Every other frame is from a page of an older release.
            director.call("shooting/log_frame", id=shot, tap=tap)
        else:
            press = {"id": f"first-{number}", "shot_id": shot, "button": "frame", **tap}
            now = datetime.datetime.now(datetime.timezone.utc)
            assert director.call("presses/send", press=press, at=now.isoformat()) == "logged"
    director.call("shooting/rewind", id=shot, last_good=FRAMES - 500, rewinds_seen=0)

with server() as director:
    began = time.monotonic()
    board = director.call("board/show", shot_id=None)
    size = len(json.dumps(board))
    print(f"The board took {1000 * (time.monotonic() - began):.0f} ms, and is {size} bytes.")
    assert (board["forecast"]["made"], board["forecast"]["needed"]) == (FRAMES - 500, 500)
    assert size < 10_000

    statuses = [line["status"] for line in director.call("log_lines/all", id=shot)]
    assert statuses == ["rewind"] + ["abandoned"] * 500 + ["kept"] * (FRAMES - 500)

    # A phone that kept the 500 retakes sends them in the largest batches, and then sends them again.
    tapped = director.call("presses/server_time")
    taps = [
        {"id": f"tap-{number}", "shot_id": shot, "button": "frame", "number": number, "rewinds_seen": 1}
        for number in range(FRAMES - 499, FRAMES + 1)
    ]
    slowest = 0
    for first in [*range(0, 500, 50)] * 2:
        batch = [{"press": tap, "at": tapped} for tap in taps[first : first + 50]]
        began = time.monotonic()
        assert director.call("presses/send_kept", batch=batch) == ["logged"] * 50
        slowest = max(slowest, time.monotonic() - began)

    began = time.monotonic()
    board = director.call("board/show", shot_id=None)
    print(f"The slowest batch took {1000 * slowest:.0f} ms, and the board then took {1000 * (time.monotonic() - began):.0f} ms.")
    assert board["forecast"]["made"] == FRAMES and board["forecast"]["outlook"] == {"finished": tapped}
    assert len(json.dumps(board)) < 10_000

    # A break's first try stalls. It's from before the newest frame, so it's turned down as a kept one.
    stalled = {"id": "stalled", "shot_id": shot, "button": "pause", "number": 1, "rewinds_seen": 1}
    pressed = datetime.datetime.now(datetime.timezone.utc) - datetime.timedelta(minutes=20)
    began = time.monotonic()
    assert director.call("presses/send", press=stalled, at=pressed.isoformat()) == "overtaken"
    print(f"A stalled first try took {1000 * (time.monotonic() - began):.0f} ms.")

    # Another shot's taps were kept for most of a day. All but its first frames came a second apart.
    WAITS = 600
    shot = director.call("shots/start", plan=plan)
    dawn = datetime.datetime.now(datetime.timezone.utc) - datetime.timedelta(hours=23)
    kept = [
        {
            "press": {"id": f"day-{position}", "shot_id": shot, "button": "frame", "number": position + 1, "rewinds_seen": 0},
            "at": (dawn + datetime.timedelta(seconds=position + 119 * min(position, WAITS))).isoformat(),
        }
        for position in range(FRAMES)
    ]
    for first in range(0, FRAMES, 50):
        assert director.call("presses/send_kept", batch=kept[first : first + 50]) == ["logged"] * 50

    assert director.call("board/show", shot_id=None)["forecast"]["pace"] > 1000
    began = time.monotonic()
    for position in range(1, WAITS + 1):
        director.call("shooting/mark_break", id=shot, position=position)
    print(f"A mark took {1000 * (time.monotonic() - began) / WAITS:.0f} ms.")

with server() as director:
    began = time.monotonic()
    board = director.call("board/show", shot_id=None)
    print(f"With {WAITS} marks, the board took {1000 * (time.monotonic() - began):.0f} ms.")
    assert (board["forecast"]["made"], board["forecast"]["pace"]) == (FRAMES, 1000)
    assert len(json.dumps(board)) < 10_000

    lines = director.call("log_lines/all", id=shot)
    assert [line["number"] for line in lines if line.get("marked_by")] == [*range(WAITS + 1, 1, -1)]
