"""Makes new projects that add the package as README.md says, for the scripts here and in slow/."""

import subprocess
from pathlib import Path

PACKAGE = Path(__file__).resolve().parent.parent


def stet(folder, *args):
    subprocess.run(["stet", *args], cwd=folder, check=True)


def new_app(folder, main):
    """Makes a project in `folder` whose src/main.stet is `main`."""
    folder = Path(folder)
    (folder / "src").mkdir()
    (folder / "src/main.stet").write_text(main)
    manifest = folder / "package.stet"
    manifest.write_text((PACKAGE / "package.stet").read_text())

    # This exits with 3 when the package still needs its grant.
    added = subprocess.run(["stet", "add", PACKAGE, "family/genwatch"], cwd=folder)
    assert added.returncode in (0, 3)
    manifest.write_text(manifest.read_text() + "  may use Clock, tasks\n")
    stet(folder, "needs", "src/main.stet", "--fix")
