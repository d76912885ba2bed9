"""Runs the built program, $PROGRAM, and splits up what it prints."""
import json
import os
import re
import subprocess
from pathlib import Path

# The most that it may take for 160 machines, 60 homes and three outlooks that swing 20 degrees.
PROMISED_SECONDS = 60


def run(site, before=(), after=(), timeout=None):
    """Returns the exit code and the report. The site is saved in the working folder."""
    Path("site.json").write_text(json.dumps(site))
    command = [os.environ["PROGRAM"], *before, "site.json", *after]
    done = subprocess.run(command, stdout=subprocess.PIPE, text=True, timeout=timeout)
    return done.returncode, done.stdout


def sections(report):
    """The headline and then each table, as lists of lines."""
    return [section.splitlines() for section in report.split("\n\n")]


def cells(lines):
    """A truck's indent is kept."""
    return [re.split("(?<=[^ ])  +", line) for line in lines]
