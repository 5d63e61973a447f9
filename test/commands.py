"""Helpers that run the built program, which PROGRAM names, and other commands."""
import os
import subprocess


def succeed(*command, **options):
    """Returns what the command prints. It has to exit with 0, and report no error."""
    done = subprocess.run(command, capture_output=True, **options)
    assert done.returncode == 0 and done.stderr == b"", (command, done.stderr[:500])
    return done.stdout


def run(*arguments):
    return succeed(os.environ["PROGRAM"], *arguments)


def attempt(*arguments):
    """For a run of the program that may be refused."""
    return subprocess.run([os.environ["PROGRAM"], *arguments], capture_output=True)
