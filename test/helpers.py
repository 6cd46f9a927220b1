"""Sets up folders for the scripts that run the built program."""
import hashlib
import shutil
from pathlib import Path

PROJECT = Path(__file__).parent.parent


def copy_example(name, folder):
    """Replaces the folder with a copy of this example that has never been mailed."""
    shutil.rmtree(folder, ignore_errors=True)
    shutil.copytree(PROJECT / name, folder, ignore=shutil.ignore_patterns("sent"))


def record(key):
    """Returns the file in night/sent/ for the address with this key."""
    return Path(f"night/sent/{hashlib.sha256(key.encode()).hexdigest()}.json")


def write_csv(path, header, rows):
    Path(path).parent.mkdir(parents=True, exist_ok=True)
    lines = [header] + [",".join(map(str, row)) for row in rows]
    Path(path).write_text("\n".join(lines) + "\n")
