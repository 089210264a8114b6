"""Runs the built program for the scripts beside this file."""
import os
import subprocess


def run(*arguments):
    """Returns what a command prints, which has to succeed."""
    # Each takes seconds at most. One that went through a diagonal's rectangle would take hours.
    command = [os.environ["PROGRAM"], *arguments]
    return subprocess.run(command, check=True, stdout=subprocess.PIPE, text=True, timeout=60).stdout
