#!/usr/bin/env python3
"""Runs README.md's first project on the built server, and checks that it prints what's shown."""
import os, pathlib, re, subprocess, unittest

README = (pathlib.Path(__file__).resolve().parent.parent / "README.md").read_text("utf-8")
STEPS = re.findall(r"^```sh\n(.*?)^```\n```text\n(.*?)^```$", README, re.M | re.S)
END_OF_STEP = "end of step\n"


class Example(unittest.TestCase):
    maxDiff = None

    def test_each_step_prints_what_is_shown(self):
        self.assertEqual(len(STEPS), 4)
        script = f"echo {END_OF_STEP}".join(commands for commands, _ in STEPS)
        script = script.replace(":8080", ":" + os.environ["PORT"])
        with subprocess.Popen([os.environ["PROGRAM"]], stdout=subprocess.PIPE) as server:
            try:
                server.stdout.readline()  # It prints a line once it's ready.
                printed = subprocess.check_output(
                    ["sh", "-ec", script], env={**os.environ, "no_proxy": "*"}, text=True, timeout=300
                )
            finally:
                server.terminate()
        self.assertEqual(printed.split(END_OF_STEP), [shown for _, shown in STEPS])


unittest.main()
