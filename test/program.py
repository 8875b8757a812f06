"""Runs the built program, $PROGRAM, for the scripts in this folder."""
import json
import os
import subprocess
from dataclasses import dataclass

from expected import Mast, in_kilonewton_metres


def run(site, *options):
    with open("site.json", "w") as file:
        json.dump(site, file)
    done = subprocess.run([os.environ["PROGRAM"], *options, "site.json"], capture_output=True, encoding="utf-8")
    assert done.stderr == "", done.stderr
    return done.returncode, done.stdout


def run_in_both_units(site, *options):
    """Like `run`, but also checks that --kn changes the figures and nothing else."""
    code, report = run(site, *options)
    with_kn = run(site, "--kn", *options)
    assert with_kn == (code, in_kilonewton_metres(report)), (with_kn, report)
    return code, report


@dataclass
class Answer:
    report: str
    headline: list[str]
    mast: Mast
    offer: dict | None

    @property
    def load(self):
        return max(self.mast.loads(self.offer))

    @property
    def cost(self):
        return self.mast.cost(self.offer)


def ask(site, *options, code=0, also_kn=False):
    """Expects this exit code, and checks all of the report that comes after its headline."""
    actual_code, report = (run_in_both_units if also_kn else run)(site, *options)
    assert actual_code == code, (options, actual_code, report.splitlines()[:2])
    mast = Mast(site)
    headline, offer = mast.check_report(code, report, has_cost="--cheapest" in options or "--budget" in options)
    return Answer(report, headline, mast, offer)
