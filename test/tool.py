"""Runs the built program, whose path is in PROGRAM, for the scripts in this folder."""
import os
import re
import subprocess


def run(*args, exit_code, time_limit=60):
    """Returns what the program prints. A search that has lost its way takes many minutes."""
    command = [os.environ["PROGRAM"], *args]
    result = subprocess.run(command, capture_output=True, text=True, timeout=time_limit)
    assert result.returncode == exit_code, result
    return result.stdout


def leaks_in(report):
    """Returns the sorted actions of each leak in a report from `check`."""
    return [sorted(names.split(" -> ")) for names in re.findall(r"^Leak \d+: (.*)", report, re.M)]
