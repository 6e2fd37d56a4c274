#!/usr/bin/env python3
"""Runs --harmless through the built program, with real links, odd names and many paths."""
import os

from program import run, survey


def harmless(paths):
    return [b"--harmless=" + os.fsencode(path) for path in paths]


def write_mention(path):
    os.makedirs(os.path.dirname(path), exist_ok=True)
    with open(path, "w") as file:
        file.write("ran /opt/app/bin/close\n")


def check_links():
    """The surveyed folder may be reached by a link, but nothing in it may."""
    write_mention("links/var/a")
    os.symlink("var", "links/latest")
    os.symlink("links", "shortcut")
    os.mkfifo("links/pipe")
    assert run("shortcut", *harmless(["var", "pipe"]), timeout=60).returncode == 0
    for path in ["latest", "latest/", "latest/a"]:
        result = run("links", *harmless([path]), timeout=60)
        assert (result.returncode, result.stdout) == (2, b""), result
        message = f"can-move: --harmless must not be a link, or pass through one: {path}\n"
        assert result.stderr.decode() == message, result


def check_odd_names():
    """A name is matched by its bytes, and can't add a line to the report."""
    for name in [b"-old\n\xe9", b"-old\n\xe8"]:
        write_mention(b"odd/" + name + b"/a")
    lines = run("odd", *harmless([b"-old\n\xe9"]), timeout=60).stdout.decode().splitlines()
    assert lines[3] == r"Taken as harmless: -old\x0a\xe9", lines
    assert lines[-5:-3] == [r"  -old\x0a\xe9/a", "    byte 4"], lines
    assert lines[-1] == "Verdict: it can move after 1 change.", lines


def check_many_paths():
    """Every other one of 40,000 files is given, and the survey is about as fast."""
    def cpu_seconds(given):
        before = os.times().children_user
        found, summary = survey("many", *harmless(given), exit_codes=[1], timeout=60)
        assert len(found) == len(paths)
        assert {line["path"] for line in found if line["grade"] == "log"} == set(given)
        assert summary.get("harmless", []) == given
        return os.times().children_user - before

    paths = [f"var/{number}" for number in range(40_000)]
    for path in paths:
        write_mention(f"many/{path}")
    without, with_half = cpu_seconds([]), cpu_seconds(paths[::-2])
    assert with_half < 3 * without + 1, (without, with_half)


check_links()
check_odd_names()
check_many_paths()
