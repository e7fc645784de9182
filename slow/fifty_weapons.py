#!/usr/bin/env python3
"""Runs test/shared_materials.py's comparison on 50 weapons. Set PROGRAM to the built tool."""
import os
import sys
import tempfile
from pathlib import Path

sys.path.insert(0, str(Path(__file__).resolve().parent.parent / "test"))
from shared_materials import expect_quick_plan

os.environ["PROGRAM"] = os.path.abspath(os.environ["PROGRAM"])
with tempfile.TemporaryDirectory() as folder:
    os.chdir(folder)
    expect_quick_plan(weapons=50, seed=1)
