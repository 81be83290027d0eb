#!/usr/bin/env python3
# Runs the example in README.md, and checks that it prints what README.md shows. It uses the built
# program, $PROGRAM, in place of the example's own build, and a port that's free.
import os
import pathlib
import re
import subprocess

project = pathlib.Path(__file__).resolve().parent.parent
readme = (project / "README.md").read_text()
commands, shown = re.search(r"```sh\n(.*?)```.*?```text\n(.*?)```", readme, re.DOTALL).groups()

build = "stet build -o tmp/demo/syncer\n"
assert commands.startswith(build)
os.makedirs("tmp/demo")
os.symlink(os.environ["PROGRAM"], "tmp/demo/syncer")
os.symlink(project / "example", "example")

# The stand-in is stopped even if a command fails.
script = "trap 'kill $! 2>/dev/null || true' EXIT\n" + commands.removeprefix(build).replace("8025", os.environ["PORT"])
result = subprocess.run(["sh", "-ec", script], capture_output=True, text=True)
assert (result.returncode, result.stdout, result.stderr) == (0, shown, ""), result
