#!/usr/bin/env python3
"""Releases a copy of the project with joining turned off, as README.md says, and tries that server.

The release runs every test, and stops at any that fails or checks nothing without joining.
It takes several minutes, so the gate leaves it out. Run it after changing a test of accounts.
"""
import os
import pathlib
import shutil
import socket
import subprocess
import sys
import tempfile

PROJECT = pathlib.Path(__file__).resolve().parent.parent


def release_without_joining():
    for name in subprocess.check_output(["git", "ls-files"], cwd=PROJECT, text=True).splitlines():
        pathlib.Path(name).parent.mkdir(parents=True, exist_ok=True)
        shutil.copy(PROJECT / name, name)
    joining = pathlib.Path("share/joining.stet")
    joining.write_text(joining.read_text().replace("anyone_may_join = true", "anyone_may_join = false"))
    subprocess.run(["stet", "release"], check=True)


def check_server():
    with socket.create_server(("127.0.0.1", 0)) as free:
        port = free.getsockname()[1]
    os.environ.update(PROGRAM="out/main", PORT=str(port), URL=f"http://127.0.0.1:{port}")
    sys.path.append(str(PROJECT / "test"))
    from club import PASSWORD, Client, invited, running_server, signed_in

    with running_server():
        try:
            Client().call("account/join", name="Stranger", email="stranger@example.com", password=PASSWORD, code=None)
            raise AssertionError("a stranger was sent a code")
        except SystemExit as refusal:
            assert "You need an invitation to join." in str(refusal), refusal

        admin = signed_in("admin@example.com")
        invited(admin, "hal")
        [hal] = [person for person in admin.call("people/list") if person["name"] == "hal"]
        admin.call("people/set_role", id=hal["id"], role="host")
        assert invited(signed_in("hal@example.com"), "ann").call("account/my_name") == "ann"


with tempfile.TemporaryDirectory() as folder:
    os.chdir(folder)
    release_without_joining()
    check_server()
    print("An invitation-only club was released, refused a stranger and let in a guest.")
