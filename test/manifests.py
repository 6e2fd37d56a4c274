#!/usr/bin/env python3
"""Checks the built program on large manifests, on disk and in a jar."""
import os
import random
import re
import zipfile
from pathlib import Path

from program import survey

OLD = "/opt/légacy"
rng = random.Random(1)


def findings(folder, *options):
    lines, _ = survey(folder, *options, alias=OLD, exit_codes=[1])
    return [(line["offset"], line["size"], line["doubtful"], line["excerpt"]) for line in lines]


def findings_in_file(folder, name, data):
    os.mkdir(folder)
    Path(folder, name).write_bytes(data)
    return findings(folder)


def findings_in_manifest(folder, data):
    on_disk = findings_in_file(folder, "MANIFEST.MF", data)
    os.mkdir(f"{folder}-jar")
    with zipfile.ZipFile(f"{folder}-jar/a.jar", "w", zipfile.ZIP_DEFLATED) as jar:
        jar.writestr("META-INF/MANIFEST.MF", data)
    assert findings(f"{folder}-jar", "--open-zips") == on_disk
    return on_disk


def check_long_class_path():
    """It's wrapped as Java does it, at 72 bytes, and spans many reads."""
    folders = [OLD, f"{OLD}2", f"/mnt{OLD}", "file:/opt/l%C3%A9gacy", "lib"]
    jars = [f"{rng.choice(folders)}/{n}.jar" for n in range(100_000)]
    text = ("Class-Path: " + " ".join(jars)).encode()
    lines = [text[:72]] + [text[at : at + 71] for at in range(72, len(text), 71)]

    def stored_at(offset):
        return offset + 3 * (max(offset - 1, 0) // 71)

    expected = [
        (stored_at(offset), stored_at(offset + size - 1) + 1 - stored_at(offset), *rest)
        for offset, size, *rest in findings_in_file("unwrapped", "a.txt", text)
    ]
    assert len(expected) == len(re.findall(rb"[ :]/opt/l[^/]*gacy/", text))
    assert findings_in_manifest("wrapped", b"\r\n ".join(lines) + b"\r\n") == expected


def check_long_runs_of_wraps():
    """Each run is longer than a member's window, so going back for an excerpt would be slow."""
    run = b"\r\n " * (1 << 19)
    line = run.join([b"a: ", b"/opt/l\xc3", b"\xa9gacy", b"/lib\n"])
    expected = [
        (n * len(line) + 3 + len(run), 12 + len(run), False, f"a: {OLD}/lib") for n in range(30)
    ]
    assert findings_in_manifest("runs", line * 30) == expected


check_long_class_path()
check_long_runs_of_wraps()
