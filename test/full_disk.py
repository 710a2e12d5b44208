#!/usr/bin/env python3
"""Runs the demo and README.md's sample with their output on a full disk, and then again."""

import json
import re
import subprocess
import tempfile
from pathlib import Path

from apps import PACKAGE, new_app, readme_blocks, stet


def check(program, history_file, count):
    with tempfile.TemporaryDirectory() as folder:
        saved = Path(folder) / history_file

        def run(output):
            ended = subprocess.run(program, cwd=folder, stdout=output, stderr=subprocess.PIPE)
            return ended, json.loads(saved.read_text())

        with open("/dev/full", "w") as full:
            ended, history = run(full)
        assert b"reported" not in ended.stderr, ended.stderr
        assert not any(report["is_confirmed"] for report in history["reports"])
        unconfirmed = [report["record"]["id"] for report in history["reports"]]

        # This makes the search due again.
        saved.write_text(json.dumps({**history, "answered_at": None}))
        ended, history = run(subprocess.PIPE)
        printed = re.findall(r"\(parish (\w+)\): not seen before", ended.stdout.decode())
        confirmed = [report for report in history["reports"] if report["is_confirmed"]]
        assert printed == [report["record"]["id"] for report in confirmed]
        assert len(set(unconfirmed + printed)) == len(unconfirmed + printed) == count


with tempfile.TemporaryDirectory() as folder:
    stet(PACKAGE, "build", "demo/main.stet", "-o", f"{folder}/demo")
    check(f"{folder}/demo", "tmp/mullers.json", 2)

    # The sample's archive is given enough Hales for three notices.
    many = ':found(List.filled_by(120, at => baptism("{at}", "Child {at}", "Hale")))'
    app = new_app(folder, re.sub(r":found\(.*", many, readme_blocks("stet")[0]))
    stet(app, "build", "-o", "sample")
    check(app / "sample", "hales.json", 120)
