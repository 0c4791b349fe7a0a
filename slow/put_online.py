#!/usr/bin/env python3
"""Follows README.md's "Putting it online" in a fresh copy of the last commit, with the commands as
they're written there. Kay lists a bar on the released server, and finds it on a server that's
started on a backup. It exits with 0 if all of that works, and with 1 if a step fails. It exits
with 3 if this copy of Stet lacks the tools for a step, and says what's left unchecked."""
import os
import pathlib
import re
import shlex
import socket
import subprocess
import sys
import tempfile

PROJECT = pathlib.Path(__file__).resolve().parent.parent
sys.path.append(str(PROJECT / "test"))
from served import PASSWORD, Person, serving

HOSTED = {"HOSTS": "steel.example.com", "STET_BEHIND_PROXY": "none"}


def readme_command(start):
    steps = pathlib.Path("README.md").read_text().split("## Putting it online")[1]
    return shlex.split(re.search(f"`({start} [^`]*)`", steps)[1])


def run(command):
    print("$", shlex.join(command), flush=True)
    ended = subprocess.run(command, stdout=subprocess.PIPE, stderr=subprocess.STDOUT, text=True)
    print(ended.stdout, flush=True)
    return ended


def require_passed(ended):
    if ended.returncode != 0:
        sys.exit(f"FAILED: {shlex.join(ended.args)}")


def free_port():
    with socket.create_server(("127.0.0.1", 0)) as listener:
        return listener.getsockname()[1]


def list_bar(port):
    kay = Person(port, "kay").sign_in()
    shop = {"name": "North Mill", "town": "Karad", "phone": "1", "saw_width": 3}
    kay.call("shops/set_up", details=shop)
    kay.call("bars/add", details={"grade": "en8", "diameter": 90, "length": 1000})


def find_bar(port, folder):
    with serving("out/main", port, "server.log", **HOSTED, DATA=folder, DATA_THERE="1"):
        board = Person(port, "kay").sign_in().call("bars/board")
    assert [bar["stock"] for bar in board] == [{"grade": "en8", "diameter": 90, "length": 1000}]


def follow_readme():
    require_passed(run(readme_command("stet release")))
    deploying = run(readme_command("stet deploy"))
    has_tools = not (deploying.returncode == 3 and "isn't beside this stet" in deploying.stdout)
    if has_tools:
        require_passed(deploying)
        assert os.path.exists("Dockerfile") or os.path.exists("out/Dockerfile")

    port, admin = free_port(), {"ADMIN_EMAIL": "kay@example.com", "ADMIN_PASSWORD": PASSWORD}
    with serving("out/main", port, "server.log", **HOSTED, **admin, DATA="data"):
        list_bar(port)
        if has_tools:
            folders = {"FOLDER": "data", "NEW_FOLDER": "backed-up"}
            require_passed(run([folders.get(word, word) for word in readme_command("out/backup")]))

    find_bar(port, "data")
    print("Passed: the release builds, serves Kay, and has her bar after a restart.")
    if not has_tools:
        print("NOT CHECKED: the Dockerfile and the backup, whose tools this copy of Stet lacks.")
        sys.exit(3)

    find_bar(port, "backed-up")
    print("Passed: there's a Dockerfile, and a server on the backup has her bar.")


with tempfile.TemporaryDirectory() as fresh:
    subprocess.run(["git", "clone", "--quiet", PROJECT, fresh], check=True)
    os.chdir(fresh)
    follow_readme()
