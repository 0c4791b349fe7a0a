#!/usr/bin/env python3
"""A release refuses a guard that only claims can prove, if it's in a file that has exports, although
`stet prove` accepts it. This finds any such guard, without the minutes that a release takes."""
import pathlib
import re
import subprocess
import sys

project = pathlib.Path(__file__).resolve().parent.parent
checked = subprocess.run(["stet", "check", "-v"], cwd=project, capture_output=True, text=True)
report = checked.stdout + checked.stderr
assert checked.returncode == 0, report

guards = re.findall(r"^(\S+?):(\d+):\d+: counted: It's left to the prover of claims", report, re.M)
counted = re.search(r"(\d+) guards? that needs? claims", report)
assert len(guards) == (int(counted[1]) if counted else 0), f"Its wording has changed:\n{report}"

refused = [
    f"{path}:{line}"
    for path, line in guards
    if re.search("^export ", (project / path).read_text(), re.M)
]
if refused:
    sys.exit(f"A release would refuse the guards at {', '.join(refused)}.")
