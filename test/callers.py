"""Proves, releases and runs programs that use this package, each as a project of its own.

The programs in this folder can't stand in for those, since they're proved along with the package.
"""
import json
import re
import subprocess
import sys
import tempfile
from contextlib import contextmanager
from pathlib import Path

PACKAGE = Path(__file__).resolve().parent.parent


def code_blocks(page, language):
    return re.findall(rf"^```{language}\n(.*?)^```", (PACKAGE / page).read_text(), re.M | re.S)


def run(folder, *command):
    return subprocess.run(command, cwd=folder, capture_output=True, text=True)


def stet(folder, *arguments):
    ran = run(folder, "stet", *arguments)
    assert ran.returncode == 0, f"stet {arguments[0]} failed:\n{ran.stdout}{ran.stderr}"
    return ran.stdout


@contextmanager
def released(source, has_claims=False):
    """Gives the program's path.

    It has to prove some of the package's claims just when it has claims of its own.
    """
    with tempfile.TemporaryDirectory() as name:
        folder = Path(name)
        (folder / "package.stet").write_text((PACKAGE / "package.stet").read_text())
        (folder / "src").mkdir()
        (folder / "src/main.stet").write_text(source)
        stet(folder, "add", PACKAGE, "shop/rescue")
        claims = json.loads(stet(folder, "prove", "--json"))["claims"]
        ours = [claim for claim in claims if claim["file"].startswith("deps/")]
        assert bool(ours) == has_claims, f"of the package's claims, it proved {ours}"
        stet(folder, "release")
        yield folder / "out/main"


def release_and_run(source, has_claims=False):
    with released(source, has_claims) as program:
        return run(program.parent, program)


def expect_output(source, expected, has_claims=False):
    ran = release_and_run(source, has_claims)
    assert (ran.returncode, ran.stdout) == (0, expected), f"expected {expected!r}, and got {ran}"


def check_all(checks):
    """Runs each (name, check), and fails at the end if any did."""
    failed = []
    for name, check in checks:
        try:
            check()
        except AssertionError as error:
            print(f"{name}: {error}", file=sys.stderr)
            failed.append(name)

    if failed:
        sys.exit(f"{len(failed)} failed: {'; '.join(failed)}")
