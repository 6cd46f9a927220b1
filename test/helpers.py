"""Helpers for the scripts that run the built program."""
import hashlib
import os
import re
import shutil
import subprocess
import textwrap
from pathlib import Path

PROJECT = Path(__file__).parent.parent


def copy_example(name, folder):
    """Replaces the folder with a copy of this example that has never been mailed."""
    shutil.rmtree(folder, ignore_errors=True)
    shutil.copytree(PROJECT / name, folder, ignore=shutil.ignore_patterns("sent"))


def record(key):
    """Returns the file in night/sent/ for the address with this key."""
    return Path(f"night/sent/{hashlib.sha256(key.encode()).hexdigest()}.json")


def write_csv(path, header, rows):
    Path(path).parent.mkdir(parents=True, exist_ok=True)
    lines = [header] + [",".join(map(str, row)) for row in rows]
    Path(path).write_text("\n".join(lines) + "\n")


def run_readme_example(folder):
    """Runs README.md's dry run of this folder, checks its excerpt, and returns the output."""
    readme = (PROJECT / "README.md").read_text()
    command = re.search(rf"^    tmp/main ({folder} .*)", readme, re.M)
    result = subprocess.run([os.environ["PROGRAM"], *command[1].split()],
                            capture_output=True, text=True)
    assert (result.returncode, result.stderr) == (0, ""), result.stderr
    rest = readme[command.end():]
    excerpt = re.search(r"^    (To: |Semester for ).*?\n\n(?! )", rest, re.M | re.S)
    assert textwrap.dedent(excerpt[0]) in result.stdout, excerpt[0]
    assert not list(Path(folder).glob("**/sent"))
    return result.stdout
