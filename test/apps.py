"""Makes new projects by README.md's own steps, for the scripts here and in slow/."""

import re
import shlex
import subprocess
from pathlib import Path

PACKAGE = Path(__file__).resolve().parent.parent


def readme_blocks(language):
    return re.findall(rf"```{language}\n(.*?)```", (PACKAGE / "README.md").read_text(), re.DOTALL)


def stet(folder, *args):
    subprocess.run(["stet", *args], cwd=folder, check=True)


def shell(folder, commands):
    subprocess.run(["sh", "-ec", commands], cwd=folder, check=True)


def new_app(folder, main):
    """Makes a project inside `folder` whose src/main.stet is `main`, and returns its path."""
    create, grant_and_run = readme_blocks("sh")
    shell(folder, create.replace("PATH/TO/THIS/FOLDER", shlex.quote(str(PACKAGE))))
    app = Path(folder) / "hales"
    (app / "src/main.stet").write_text(main)
    shell(app, grant_and_run.removesuffix("stet run\n"))
    return app
