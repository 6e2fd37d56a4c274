#!/usr/bin/env python3
"""Builds a small application, moves it by following the work list alone, and then runs it."""
import os
import shutil
import subprocess
import sys
from pathlib import Path

from program import survey

if not shutil.which("cc"):
    Path(os.environ["SKIP_FILE"]).write_text("there's no C compiler")
    sys.exit(0)

old, new = Path.cwd() / "legacy", Path.cwd() / "new"
(old / "lib").mkdir(parents=True)
Path(f"{old}2").mkdir()  # If this neighbor didn't exist, its path in main.c would be unclear.
Path("lib.c").write_text(f'const char *config(void) {{ return "{old}/etc"; }}')
Path("main.c").write_text(f"""
    #include <stdio.h>
    const char *config(void);
    int main(void) {{ printf("%s %ls %s", config(), L"{old}/wide", "{old}2"); }}
""")
subprocess.run(["cc", "-shared", "-fPIC", "lib.c", "-o", old / "lib/libapp.so"], check=True)
subprocess.run(
    ["cc", "main.c", f"-L{old}/lib", "-lapp", f"-Wl,-rpath,{old}/lib", "-o", old / "app-1.0"],
    check=True,
)
(old / "app").symlink_to(old / "app-1.0")
(old / "start").write_text(f'#!/bin/sh\nexec "{old}/app"\n')


def apply(finding):
    path = new / finding["path"]
    codec = {"narrow": "utf-8", "utf32le": "utf-32-le", "utf32be": "utf-32-be"}[finding["encoding"]]
    replacement, zero = str(new).encode(codec), "\0".encode(codec)
    start, end = finding["offset"], finding["offset"] + finding["size"]
    if finding["grade"] == "link":
        target = replacement + os.readlink(bytes(path))[end:]
        path.unlink()
        os.symlink(target, path)
        return

    data = bytearray(path.read_bytes())
    if finding["grade"] == "binary":
        assert finding["needs"] == len(replacement) <= finding["size"]
        while data[end : end + len(zero)] != zero:
            replacement += data[end : end + len(zero)]
            end += len(zero)
        replacement = replacement.ljust(end - start, b"\0")
    data[start:end] = replacement
    path.write_bytes(data)


findings, summary = survey(old, alias=None, to=new, exit_codes=[1])
assert summary["longest_new_location"] == len(str(old)), summary
old.rename(new)
for finding in reversed(findings):
    apply(finding)

printed = subprocess.check_output(["sh", new / "start"], text=True)
assert printed == f"{new}/etc {new}/wide {old}2", printed
_, summary = survey(new, alias=old, to=new, exit_codes=[0])
assert summary["verdict"] == "free", summary
