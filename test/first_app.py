#!/usr/bin/env python3
"""Runs README.md's first app just as it's shown, and compares what it prints."""

import json
import subprocess
import tempfile

from apps import new_app, readme_blocks, stet

with tempfile.TemporaryDirectory() as folder:
    app = new_app(folder, readme_blocks("stet")[0])

    # It's built first, since `stet run` may print its own progress on a slow machine.
    stet(app, "build", "--dev", "-o", "sample")

    def run():
        return subprocess.check_output(app / "sample", cwd=app, stderr=subprocess.STDOUT, text=True)

    printed = run()
    assert printed == readme_blocks("text")[0], printed
    assert run() == ""

    # This makes the search due again.
    saved = app / "hales.json"
    saved.write_text(json.dumps({**json.loads(saved.read_text()), "answered_at": None}))
    assert run() == '"Hales: nothing new"\n'
