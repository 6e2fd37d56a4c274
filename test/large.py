#!/usr/bin/env python3
"""Checks the built program's offsets across its real read buffers, and beyond 4 GiB."""
import os
import time

from program import lines_of_type, start

OLD = "/opt/légacy"
ENCODINGS = {
    "narrow": "utf-8",
    "utf16le": "utf-16-le",
    "utf16be": "utf-16-be",
    "utf32le": "utf-32-le",
    "utf32be": "utf-32-be",
}


def check_offsets():
    """A megabyte boundary falls at each byte of a match in turn, and then of a neighbor."""
    os.mkdir("cuts")
    planted, unclear = [], []
    for name, codec in ENCODINGS.items():
        with open(f"cuts/{name}", "wb") as file:
            boundary = 0
            for ending in ["/x", ".x"]:
                path = (OLD + ending).encode(codec)
                for cut in range(len(path) + 1):
                    boundary += 1 << 20
                    # Among zeros, big-endian text is only unambiguous when it's aligned.
                    if name.endswith("be") and cut % len("/".encode(codec)) != 0:
                        continue
                    file.seek(boundary - cut - 1)
                    file.write((b"\0" if name.endswith("be") else b"\1") + path)
                    if ending == "/x":
                        planted.append((name, boundary - cut, len(OLD.encode(codec))))
                    elif name == "narrow":
                        unclear.append(boundary - cut)

    assert start("cuts", alias=OLD).wait() == 4
    assert [line["offset"] for line in lines_of_type("unclear")] == unclear
    found = [(line["encoding"], line["offset"], line["size"]) for line in lines_of_type("finding")]
    assert found == sorted(planted), set(found) ^ set(planted)


def check_unclear_offsets():
    """A megabyte boundary falls at each byte of a packed string, and of a real neighbor's path."""
    os.makedirs("packed/app")
    os.mkdir("packed/app2")
    home = os.path.realpath("packed/app").encode()
    planted = []
    with open("packed/app/file", "wb") as file:
        boundary = 0
        for ending in [b"2nd", b"2/lib"]:
            for cut in range(len(home + ending) + 1):
                boundary += 1 << 20
                file.seek(boundary - cut)
                file.write(home + ending)
                if ending == b"2nd":
                    planted.append((boundary - cut, len(home)))

    assert start("packed/app", alias=OLD).wait() == 4
    found = [(line["offset"], line["size"]) for line in lines_of_type("unclear")]
    assert found == planted, set(found) ^ set(planted)


def check_long_variable():
    """A shell variable's name spans many reads."""
    os.mkdir("variables")
    planted = []
    for name, codec in ENCODINGS.items():
        opening = ("${" + "N" * (3 << 20) + "-").encode(codec)
        with open(f"variables/{name}", "wb") as file:
            file.write(opening + (OLD + "}\n").encode(codec))
        planted.append((name, len(opening), "text", False))

    assert start("variables", alias=OLD).wait() == 1
    found = [
        (line["encoding"], line["offset"], line["grade"], line["doubtful"])
        for line in lines_of_type("finding")
    ]
    assert found == sorted(planted), found


def check_huge_growing_file():
    os.mkdir("huge")
    offset = (4 << 30) + 5
    with open(b"huge/\xe9", "wb", buffering=0) as file:
        file.seek(offset)
        file.write(OLD.encode())
        survey = start("huge", alias=OLD)
        while survey.poll() is None:
            file.write(b"\0")
            time.sleep(0.01)

    assert survey.returncode == 4
    assert [line["offset"] for line in lines_of_type("finding")] == [offset]
    assert [line["path_hex"] for line in lines_of_type("not_searched")] == ["e9"]


def check_renamed_folder(top, big):
    """A folder is renamed while a large file is being read, before the walk comes to site.conf."""
    for path in ["conf/site.conf", big]:
        os.makedirs(os.path.dirname(f"{top}/{path}"), exist_ok=True)
    with open(f"{top}/conf/site.conf", "w") as file:
        file.write(f"home={OLD}\n")
    with open(f"{top}/{big}", "wb") as file:
        file.truncate(3 << 30)

    survey = start(top, alias=OLD)
    while bytes_read_by(survey) < 1 << 20:
        time.sleep(0.001)
    os.rename(f"{top}/conf", f"{top}/conf.new")
    assert survey.wait() == 4
    assert [line["path"] for line in lines_of_type("not_searched")] == ["conf"]


def bytes_read_by(process):
    assert process.poll() is None
    with open(f"/proc/{process.pid}/io") as counts:
        return int(counts.readline().removeprefix("rchar:"))


def check_many_neighbors():
    """Ten thousand logs and binary files are searched about as fast with as many neighbors."""
    def cpu_seconds(unclear):
        before = os.times().children_user
        assert start("jobs/app", alias=OLD).wait() == 4
        assert len(lines_of_type("unclear")) == unclear
        return os.times().children_user - before

    os.makedirs("jobs/app")
    home = os.path.realpath("jobs/app")
    for number in range(10_000):
        with open(f"jobs/app/{number}.log", "w") as log:
            log.write(home)
        with open(f"jobs/app/{number}.db", "w") as database:
            database.write(f"\0{home}-{number}\0{home}-{number}th\0")
    alone = cpu_seconds(unclear=20_000)
    for number in range(10_000):
        os.mkdir(f"jobs/app-{number}")
    crowded = cpu_seconds(unclear=10_000)
    assert crowded < 5 * alone + 1, (alone, crowded)


check_offsets()
check_unclear_offsets()
check_many_neighbors()
check_long_variable()
check_renamed_folder("busy", "big")
# So far down, the walk has closed conf, and can't come back to it.
check_renamed_folder("deep", "conf" + "/a" * 200 + "/big")
check_huge_growing_file()
