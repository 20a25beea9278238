#!/usr/bin/env python3
# Runs the built program over a real socket: first on the demo's files, and then on a large export.
# SIGHTINGS sets how large, and has to be a multiple of 100.
import os
import pathlib
import subprocess
import sys
import time

demo = pathlib.Path(__file__).resolve().parent.parent / "demo"
sys.path.insert(0, str(demo))
from portal import Portal

portal = Portal(int(os.environ["PORT"]))
settings = {"PORTAL_URL": f"http://127.0.0.1:{portal.server_port}", "PORTAL_TOKEN": "demo"}


def run(command, sightings, sensitive, exit_code):
    inputs = ["--sightings", sightings, "--sensitive", sensitive, "--state", "state"]
    start = time.monotonic()
    done = subprocess.run(
        [os.environ["PROGRAM"], command, *inputs],
        env={**os.environ, **settings},
        capture_output=True,
        text=True,
    )
    assert (done.returncode, done.stderr) == (exit_code, ""), (done.returncode, done.stderr)
    summary = done.stdout.splitlines()[-1]
    print(f"{command}, {time.monotonic() - start:.1f} s: {summary}")
    return summary


def exact_records():
    return [record for record in portal.records.values() if "point" in record or "locality" in record]


run("publish", demo / "sightings.csv", demo / "sensitive.csv", 0)
assert len(portal.records) == 4
assert [record["taxon"] for record in exact_records()] == ["Turdus grayi"]
assert os.stat("state/ledger.json").st_mode & 0o077 == 0

# Each outing has ten sightings, and one outing in ten has an orchid.
count = int(os.environ.get("SIGHTINGS", 10_000))
with open("large.csv", "w") as export:
    export.write("id,outing,taxon,date,latitude,longitude,locality\n")
    for n in range(count):
        taxon = "Lepanthes elata" if n % 100 == 0 else "Piper auritum"
        export.write(f"L{n},T{n // 10},{taxon},2026-03-14,{8 + 3 * n / count},-84.1,Quebrada {n}\n")
pathlib.Path("orchids.csv").write_text("taxon,protection\nLepanthes,blur\n")

run("publish", "large.csv", demo / "sensitive.csv", 0)
ids = set(portal.records)
assert len(ids) == len(exact_records()) == count

summary = run("verify", "large.csv", "orchids.csv", 1)
assert summary == f"Checked {count:,} public records: {count // 10:,} exposed, 0 unknown, 0 behind"

run("publish", "large.csv", "orchids.csv", 0)
assert set(portal.records) == ids and len(exact_records()) == count - count // 10
