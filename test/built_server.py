"""How the scripts in this folder give the built server its tokens, start it and stop it.

This file has no #! line, so it isn't run as a script itself.
"""
import contextlib
import os
import resource
import subprocess

HOST, PORT = "127.0.0.1", int(os.environ["PORT"])
COMMAND = [os.environ["PROGRAM"], "--listen", f"{HOST}:{PORT}"]


def token(name):
    return f"{name}-0123456789abcdef"


def token_list(names):
    return ",".join(f"{name}:{token(name)}" for name in names)


@contextlib.contextmanager
def running(founders, investors, files=None, **settings):
    """Runs the server for these names, with at most so many file descriptors.

    It has to start, and afterward to stop cleanly.
    """
    def limit_files():
        resource.setrlimit(resource.RLIMIT_NOFILE, (files, files))

    lists = {"FOUNDERS": token_list(founders), "INVESTORS": token_list(investors)}
    server = subprocess.Popen(
        COMMAND,
        env=os.environ | lists | settings,
        stdout=subprocess.PIPE,
        preexec_fn=limit_files if files else None,
    )
    try:
        assert server.stdout.readline(), "the server didn't start"
        yield
    finally:
        server.terminate()
        exit_code = server.wait()
    assert exit_code == 0, "the server didn't stop cleanly"


def refusal_to_start(**settings):
    """Expects the server to exit with 2, before it listens or makes its folder. Returns its log."""
    server = subprocess.run(
        COMMAND,
        env=os.environ | {"FOUNDERS": token_list(["ann"]), "DATA": "round"} | settings,
        capture_output=True, text=True, timeout=60,
    )
    assert server.returncode == 2 and server.stdout == "", server
    assert not os.path.exists("round"), "the data folder was made"
    return server.stderr
