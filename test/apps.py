"""Makes new projects that add the package as README.md says, for the scripts here and in slow/."""

import re
import subprocess
from pathlib import Path

PACKAGE = Path(__file__).resolve().parent.parent


# What README.md leaves to the app: a `main`, and a provider. Its archive has 120 Hales.
REST_OF_APP = """
shared type Parish {}

Parish is Archive {
  fn search(self, _host: net.Host, _search: Search) -> Archive.search {
    :found(List.filled_by(120, at => genwatch.Record {
      archive: "parish",
      id: "{at}",
      event: :baptism,
      given_names: "Child {at}",
      surname: "Hale",
      date: genwatch.Date { year: 1843 },
      place: "Whitby",
    }))
  }
}

fn main() {
  with Archive = Parish {} { tasks.limit_waits(2s, %s) }
}
"""


def readme_samples():
    return re.findall(r"```stet\n(.*?)```", (PACKAGE / "README.md").read_text(), re.DOTALL)


def readme_app(code, start):
    """Returns a whole app made of `code` from README.md, which calls `start` for two seconds."""
    return "import net\nimport tasks\n" + code + REST_OF_APP % start


def stet(folder, *args):
    subprocess.run(["stet", *args], cwd=folder, check=True)


def new_app(folder, main):
    """Makes a project in `folder` whose src/main.stet is `main`."""
    folder = Path(folder)
    (folder / "src").mkdir()
    (folder / "src/main.stet").write_text(main)
    manifest = folder / "package.stet"
    manifest.write_text((PACKAGE / "package.stet").read_text())

    # This exits with 3 when the package still needs its grant.
    added = subprocess.run(["stet", "add", PACKAGE, "family/genwatch"], cwd=folder)
    assert added.returncode in (0, 3)
    manifest.write_text(manifest.read_text() + "  may use Clock, tasks\n")
    stet(folder, "needs", "src/main.stet", "--fix")
