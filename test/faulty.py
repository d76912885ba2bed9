#!/usr/bin/env python3
"""Runs a copy of $PROGRAM whose old module misbehaves, as a mine's own module might."""
import os
import shutil
import subprocess
from pathlib import Path

SITE = Path(__file__).resolve().parent.parent / "examples" / "westerly.json"
FAULTS = ["1 / 0", "None", "sys.exit('no weather data')", "os._exit(0)"]
ANSWERS = {
    "predict": FAULTS + ["math.nan", "-math.inf", "-1e9"],
    "loudest_first": FAULTS + ["[]", "[0, 3]", "[None] * len(args[0])"],
}

shutil.copy(os.environ["PROGRAM"], "main")
shutil.copytree(os.environ["PROGRAM"] + ".foreign", "main.foreign", symlinks=True)
[module] = Path("main.foreign").glob("**/mine_noise.py")
source = module.read_text()
shutil.rmtree(module.parent / "__pycache__")  # It would be used in place of the source.

for function, answers in ANSWERS.items():
    for answer in answers:
        module.write_text(f"{source}\nimport math, os, sys\n{function} = lambda *args: {answer}\n")
        run = subprocess.run(["./main", SITE], capture_output=True, text=True)
        assert (run.returncode, run.stdout) == (3, ""), f"{function} gives {answer}: exit code {run.returncode}"
        assert "quieter-night: the old Python module failed: " in run.stderr, run.stderr
