#!/usr/bin/env python3
"""Runs README.md's job against a stand-in for the service, on a clock that never waits."""
import json, os, pathlib, re, socket, textwrap, threading, unittest, urllib.error
from unittest import mock

README = (pathlib.Path(__file__).resolve().parent.parent / "README.md").read_text("utf-8")
JOB = textwrap.dedent(re.search(r"^    import .*\n\n    def .*\n(?:(?:    .*)?\n)*", README, re.M)[0])

REFUSED = object()
RETRY = ["warn", "sleep 60"]


def reply(status, **body):
    text = json.dumps(body)
    return f"HTTP/1.1 {status} Status\r\nContent-Length: {len(text)}\r\n\r\n{text}".encode()


STOP = reply(200, run="a", action="stop", needs=[])


def answer(listener, sent):
    with listener, listener.accept()[0] as connection, connection.makefile("rb") as request:
        while request.readline().strip():
            pass
        connection.sendall(sent)


def run_job(*replies):
    """Gives the job one of these each time it asks. Returns what it did, and how it ended."""
    left, events, connect = list(replies), [], socket.create_connection

    def connect_to_stand_in(_address, *_):
        sent = left.pop(0)
        listener = socket.socket()
        listener.bind(("127.0.0.1", 0))
        address = listener.getsockname()
        if sent is REFUSED:
            with listener:
                return connect(address)
        listener.listen()
        threading.Thread(target=answer, args=(listener, sent), daemon=True).start()
        return connect(address, 30)

    def advance(start, end):
        events.append(f"advance {start} {end}")

    def warn(text, **_):
        events.append("warn" if text.startswith("warning: ") else text)

    job = {"print": warn}
    exec(JOB, job)
    with (
        mock.patch.dict(os.environ, no_proxy="*"),
        mock.patch("socket.create_connection", connect_to_stand_in),
        mock.patch("time.sleep", lambda seconds: events.append(f"sleep {seconds}")),
    ):
        try:
            job["follow_plan"]("http://stand-in/projects/p/runs/a", "key", 0, advance)
            events.append("return")
        except urllib.error.HTTPError as error:
            error.close()
            events.append(f"fail {error.code}")
        except Exception as error:
            events.append(f"fail {type(error).__name__}")
    return events


class Job(unittest.TestCase):
    def test_it_outlasts_a_service_that_is_busy_or_down(self):
        events = run_job(reply(503), reply(504), reply(429), REFUSED, STOP[: len(STOP) // 2], STOP)
        self.assertEqual(events, 5 * RETRY + ["return"])

    def test_a_revoked_key_or_a_missing_run_ends_it_at_once(self):
        self.assertEqual(run_job(reply(401), STOP), ["fail 401"])
        self.assertEqual(run_job(reply(404), STOP), ["fail 404"])


unittest.main()
