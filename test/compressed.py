#!/usr/bin/env python3
"""Checks that the built program lists real compressors' output, whatever their settings."""
import lzma
import os
import random
import zipfile
import zlib
from pathlib import Path

from program import survey

SETTINGS = b"home=/opt/app/data\n"

# At levels 2 to 5, this happens to pack to bytes that could be text.
LUCKY = SETTINGS + (
    b"home=path\nlocalhost=path\nname=name\nbin=localhost\nlocalhost=host\nfalse=host\npath=lib\n"
)


def not_searched(folder, *options):
    lines, _ = survey(folder, *options, exit_codes=[4])
    return {line["path"] for line in lines if line["type"] == "not_searched"}


packed, others = {}, {}
texts = [SETTINGS, 20 * SETTINGS, LUCKY, SETTINGS + random.Random(1).randbytes(200_000)]
for number, text in enumerate(texts):
    for level in range(10):
        packed[f"{number}-level-{level}"] = zlib.compress(text, level)
        others[f"{number}-level-{level}.log"] = zlib.compress(text, level)
    for bits in range(12, 23):
        for context_bits in range(5):
            settings = {"id": lzma.FILTER_LZMA1, "dict_size": 1 << bits, "lc": context_bits}
            data = lzma.compress(text, lzma.FORMAT_ALONE, filters=[settings])
            packed[f"{number}-{bits}-{context_bits}.lzma"] = data
            others[f"{number}-{bits}-{context_bits}.log.lzma"] = data

for byte in range(0x20, 0x100):
    others[f"sum-{byte}"] = b"x^%c + 1\n" % byte
others.update({"text.br": SETTINGS, "text.lzma": SETTINGS})

os.mkdir("plain")
os.mkdir("zipped")
with zipfile.ZipFile("zipped/z", "w", zipfile.ZIP_DEFLATED) as archive:
    for name, data in {**packed, **others}.items():
        Path("plain", name).write_bytes(data)
        archive.writestr(name, data)

listed = not_searched("plain")
assert listed == set(packed), sorted(listed ^ set(packed))
assert not_searched("zipped", "--open-zips") == {f"z!/{name}" for name in packed}
