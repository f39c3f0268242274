#!/usr/bin/env python3
"""Runs README.md's job against a stand-in for the service, on a clock that never waits."""
import json, os, pathlib, re, socket, struct, textwrap, threading, unittest, urllib.error
from unittest import mock

README = (pathlib.Path(__file__).resolve().parent.parent / "README.md").read_text("utf-8")
JOB = textwrap.dedent(re.search(r"^    import .*\n\n    def .*\n(?:(?:    .*)?\n)*", README, re.M)[0])

REFUSED = object()
RETRY = ["warn", "sleep 60"]


class ThenReset(bytes):
    """Sent before the connection is reset. After plain bytes, it's closed."""


class ThenSilence(bytes):
    """Sent before the service stops answering."""


def reply(status, **body):
    text = json.dumps(body)
    return f"HTTP/1.1 {status} Status\r\nContent-Length: {len(text)}\r\n\r\n{text}".encode()


STOP = reply(200, run="a", action="stop", needs=[])
GO_ON = reply(200, run="a", action="continue", needs=[])
WAIT = reply(200, run="a", action="wait", needs=[])


def answer(listener, sent):
    with listener, listener.accept()[0] as connection, connection.makefile("rb") as request:
        while request.readline().strip():
            pass
        connection.sendall(sent)
        if isinstance(sent, ThenReset):
            connection.setsockopt(socket.SOL_SOCKET, socket.SO_LINGER, struct.pack("ii", 1, 0))
        if isinstance(sent, ThenSilence):
            request.read()


def run_job(*replies, url="http://stand-in/projects/p/runs/a", key="key", advance_error=None):
    """Gives the job one of these each time it asks. Returns what it did, and how it ended."""
    left, events, connect = list(replies), [], socket.create_connection

    def connect_to_stand_in(_address, timeout, *_):
        sent = left.pop(0)
        if isinstance(sent, OSError):
            raise sent
        listener = socket.socket()
        listener.bind(("127.0.0.1", 0))
        address = listener.getsockname()
        if sent is REFUSED:
            with listener:
                return connect(address)
        listener.listen()
        threading.Thread(target=answer, args=(listener, sent), daemon=True).start()
        if isinstance(sent, ThenSilence):
            events.append(f"listen for {timeout if isinstance(timeout, (int, float)) else 'ever'}")
            return connect(address, 0.05)
        return connect(address, 30)

    def advance(start, end):
        events.append(f"advance {start} {end}")
        if advance_error:
            raise advance_error

    def warn(text, **_):
        events.append("warn" if text.startswith("warning: ") else text)

    job = {"print": warn}
    exec(JOB, job)
    with (
        mock.patch.dict(os.environ, no_proxy="*"),
        mock.patch("socket.create_connection", connect_to_stand_in),
        mock.patch("time.sleep", lambda seconds: events.append(f"sleep {seconds}")),
    ):
        try:
            job["follow_plan"](url, key, 0, advance, stretch=10)
            events.append("return")
        except urllib.error.HTTPError as error:
            error.close()
            events.append(f"fail {error.code}")
        except Exception as error:
            events.append(f"fail {type(error).__name__}")
    return events


class Job(unittest.TestCase):
    def test_it_outlasts_a_service_that_is_busy_or_down(self):
        events = run_job(reply(503), reply(504), reply(429), REFUSED, STOP[: len(STOP) // 2], STOP)
        self.assertEqual(events, 5 * RETRY + ["return"])

    def test_a_revoked_key_or_a_missing_run_ends_it_at_once(self):
        self.assertEqual(run_job(reply(401), STOP), ["fail 401"])
        self.assertEqual(run_job(reply(404), STOP), ["fail 404"])

    def test_it_asks_again_after_429_or_any_5xx_and_no_other_status(self):
        for status in range(300, 600):
            expected = RETRY + ["return"] if status == 429 or status >= 500 else [f"fail {status}"]
            self.assertEqual(run_job(reply(status), STOP), expected, status)

    def test_it_asks_again_however_the_connection_fails(self):
        for error in [socket.gaierror(), TimeoutError(), ConnectionResetError(), OSError("no route")]:
            self.assertEqual(run_job(error, STOP), RETRY + ["return"], repr(error))

    def test_it_asks_again_wherever_a_reply_is_cut_short(self):
        body = GO_ON.partition(b"\r\n\r\n")[2]
        chunked = b"HTTP/1.1 200 OK\r\nTransfer-Encoding: chunked\r\n\r\n%x\r\n%s\r\n" % (len(body), body)
        of_no_length = b"HTTP/1.1 200 OK\r\n\r\n" + body
        for whole in [GO_ON, chunked, of_no_length]:
            for size in range(len(whole)):
                for sent in [whole[:size], ThenReset(whole[:size])]:
                    self.assertEqual(run_job(sent, STOP), RETRY + ["return"], sent)

    def test_it_asks_again_after_ten_minutes_of_silence(self):
        for size in [0, 20, len(GO_ON) - 1]:
            events = run_job(ThenSilence(GO_ON[:size]), STOP)
            self.assertEqual(events, ["listen for 600"] + RETRY + ["return"], size)

    def test_it_goes_on_from_the_same_step_however_long_the_outage(self):
        events = run_job(GO_ON, *2_000 * [REFUSED], WAIT, reply(503), GO_ON, STOP)
        after = ["sleep 3600"] + RETRY + ["advance 10 20", "return"]
        self.assertEqual(events, ["advance 0 10"] + 2_000 * RETRY + after)

    def test_a_mistake_that_no_wait_would_mend_still_ends_it(self):
        self.assertEqual(run_job(STOP, url="stand-in:8080/projects/p/runs/a"), ["fail URLError"])
        self.assertEqual(run_job(STOP, url="http://stand-in/projects/p/runs/a b"), ["fail InvalidURL"])
        self.assertEqual(run_job(STOP, key="key\n"), ["fail ValueError"])
        events = run_job(GO_ON, STOP, advance_error=OSError("the disk is full"))
        self.assertEqual(events, ["advance 0 10", "fail OSError"])


unittest.main()
