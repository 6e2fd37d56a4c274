"""Runs the built program for the scripts beside this file."""
import json
import os
import subprocess


def command(folder, *options, alias="/opt/app", to="/srv"):
    aliases = ["--alias", alias] if alias else []
    return [os.environ["PROGRAM"], folder, *aliases, "--to", to, *options]


def run(folder, *options, timeout=120, **move):
    """Returns the finished process, with what it printed."""
    return subprocess.run(command(folder, *options, **move), capture_output=True, timeout=timeout)


def survey(folder, *options, exit_codes, **settings):
    """Runs it with --json, and returns what's listed and the summary."""
    done = run(folder, "--json", *options, **settings)
    assert done.returncode in exit_codes, (done.returncode, done.stderr)
    return parse(done.stdout)


def start(folder, **move):
    """Starts a survey that the caller can watch or disturb. `lines_of_type` reads its report."""
    with open("out", "w") as out:
        return subprocess.Popen(command(folder, "--json", **move), stdout=out)


def lines_of_type(wanted):
    with open("out", "rb") as out:
        lines, _ = parse(out.read())
    return [line for line in lines if line["type"] == wanted]


def parse(report):
    *lines, summary = map(json.loads, report.splitlines())
    assert summary["type"] == "summary", summary
    return lines, summary
