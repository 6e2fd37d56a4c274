#!/usr/bin/env python3
"""Checks the built program on zips that Python writes, on damaged ones, and at the real limits."""
import io
import os
import random
import struct
import zipfile
import zlib
from pathlib import Path

from program import survey

MIB = 1 << 20
ANY_VERDICT = [0, 1, 3, 4]
rng = random.Random(1)


def survey_zip(name, data):
    os.mkdir(name)
    Path(name, "z").write_bytes(data)
    lines, summary = survey(name, "--open-zips", exit_codes=ANY_VERDICT)
    return [(line["path"], line.get("offset", line.get("reason"))) for line in lines], summary


class Pipe(io.BytesIO):
    """It can't go back, so each member's sizes follow its data."""

    def seek(self, *_):
        raise OSError


def zip_of(files, level=6, out=io.BytesIO, zip64=False):
    buffer = out()
    method = zipfile.ZIP_STORED if level is None else zipfile.ZIP_DEFLATED
    with zipfile.ZipFile(buffer, "w", method, compresslevel=level) as archive:
        for name, data in files.items():
            with archive.open(name, "w", force_zip64=zip64) as member:
                member.write(data)
    return buffer.getvalue()


def sample(size):
    """Some words are far rarer than others, so that their codes are long."""
    words = ["\n", " ", "x", "/opt/", "app2"] + [chr(0x100 + n) * (n % 9) for n in range(500)]
    weights = [1 / rank**1.5 for rank in range(1, len(words) + 1)]
    text = "".join(rng.choices(words + ["/opt/app"], weights + [0.002], k=size))
    return text.encode(rng.choice(["utf-8", "utf-8", "utf-16"])) + rng.choice([b"", b"\0"])


def check_members_against_plain_files():
    sizes = [0, 9, 999, 99_999, 999_999] * 3
    files = {f"{n}.{rng.choice(['txt', 'log'])}": sample(size) for n, size in enumerate(sizes, 10)}
    files["noise"] = rng.randbytes(2 * MIB) + b"\0/opt/app\0"
    os.mkdir("plain")
    for name, data in files.items():
        Path("plain", name).write_bytes(data)
    expected, _ = survey("plain", exit_codes=ANY_VERDICT)
    assert {line["type"] for line in expected} == {"finding", "unclear"}

    os.mkdir("zipped")
    forms = [(None, Pipe, True), (0, io.BytesIO, True), (1, Pipe, False), (9, Pipe, True)]
    for level, out, zip64 in forms:
        jar = zip_of(files, level, out, zip64)
        for data in [jar, zip_of({"inner": b"#!/bin/sh\n" + jar})]:
            Path("zipped/z").write_bytes(data)
            lines, _ = survey("zipped", "--open-zips", exit_codes=ANY_VERDICT)
            for line in lines:
                line["path"] = line.pop("inside")[-1]
                del line["signed"]
            assert lines == expected, (level, out, zip64)


def check_damage():
    """Each zip has three members with a location, and keeps the first bytes that make it one."""
    files = {name: sample(200) + b"\0/opt/app\0" for name in "ab"}
    files["c"] = zip_of({"d": b"\0/opt/app\0"})
    sound = [zip_of(files, 6, out, zip64) for out in (io.BytesIO, Pipe) for zip64 in (False, True)]
    os.mkdir("damaged")
    for number in range(10_000):
        data = bytearray(rng.choice(sound))
        for _ in range(rng.randint(1, 3)):
            at, size = rng.randrange(4, len(data)), rng.choice([1, 1, 2, 4, 8, 60])
            damage = [rng.randbytes(size), b"\xff" * size, bytes(size), b""]
            data[at : at + size] = rng.choice(damage)
        Path("damaged", str(number)).write_bytes(data)

    lines, _ = survey("damaged", "--open-zips", exit_codes=ANY_VERDICT)
    searched = {str(number): 0 for number in range(10_000)}
    for line in lines:
        if line["type"] == "not_searched":
            searched[line["path"].split("!/")[0]] += 3
        elif line["type"] == "finding" and line["excerpt"] == "/opt/app" and "inside" in line:
            searched[line["inside"][0]] += 1
    assert min(searched.values()) >= 3, min(searched, key=searched.get)


def deflated(name, head, zeros, tail):
    """Returns a member with many zeros in its middle, without having to compress them all."""
    def pack(data, mode=zlib.Z_FULL_FLUSH):
        packer = zlib.compressobj(wbits=-15)
        return packer.compress(data) + packer.flush(mode)

    blocks, tail = zeros // MIB, bytes(zeros % MIB) + tail
    checksum, block = zlib.crc32(head), bytes(MIB)
    for _ in range(blocks):
        checksum = zlib.crc32(block, checksum)
    packed = pack(head) + pack(block) * blocks + pack(tail, zlib.Z_FINISH)
    return name, 8, zlib.crc32(tail, checksum), packed, len(head) + blocks * MIB + len(tail)


def stored(name, data):
    return name, 0, zlib.crc32(data), data, len(data)


def raw_zip(members, is_shuffled=False):
    """A count that's too large wraps, as old Java's did."""
    body, entries = bytearray(), []
    for name, method, checksum, packed, size in members:
        fields = 20, 0, method, 0, checksum, len(packed), size, len(name), 0
        shared = struct.pack("<HHHIIIIHH", *fields)
        entries.append(b"PK\1\2\0\0" + shared + bytes(10) + struct.pack("<I", len(body)) + name)
        body += b"PK\3\4" + shared + name + packed
    if is_shuffled:
        rng.shuffle(entries)
    listed, count = b"".join(entries), len(entries) & 0xFFFF
    end = struct.pack("<IHHIIH", 0, count, count, len(listed), len(body), 0)
    return body + listed + b"PK\5\6" + end


def check_many_members():
    members = [stored(b"%d" % n, b"" if n % 50_000 else b"/opt/app") for n in range(200_000)]
    for is_shuffled in (False, True):
        found, summary = survey_zip(f"many-{is_shuffled}", raw_zip(members, is_shuffled))
        assert found == [(f"z!/{n}", 0) for n in range(0, 200_000, 50_000)], found
        assert summary["members"] == 200_000


def check_limit_on_unpacking():
    big = deflated(b"big", b"", (4 << 30) - 16, b"/opt/app")
    members = [big, deflated(b"over", b"/opt/app\n", 0, b""), stored(b"fits", b"/opt/app")]
    found, _ = survey_zip("bomb", raw_zip(members))
    too_much = "one file is unpacked to 4 GiB at most"
    assert found == [("z!/big", (4 << 30) - 16), ("z!/fits", 0), ("z!/over", too_much)], found


def check_limit_on_inner_zips():
    def inner_zip(name, size):
        zeros = size - 100
        whole = raw_zip([stored(b"a", bytes(zeros))])
        assert len(whole) == size
        return deflated(name, whole[:31], zeros, whole[31 + zeros :])

    members = [inner_zip(b"fits", 512 * MIB), inner_zip(b"over", 512 * MIB + 1)]
    found, summary = survey_zip("nested", raw_zip(members))
    assert found == [("z!/over", "it's a zip of over 512 MiB inside another")], found
    assert (summary["zips"], summary["members"]) == (2, 3)


check_members_against_plain_files()
check_damage()
check_many_members()
check_limit_on_unpacking()
check_limit_on_inner_zips()
