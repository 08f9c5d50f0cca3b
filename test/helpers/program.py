# Runs the built program, for the scripts in test/. They all keep their design in test.sail.
import os
import subprocess

PROJECT = os.path.dirname(os.path.dirname(os.path.dirname(os.path.abspath(__file__))))


# Returns the report. The command has to exit with 0, within the time that it's given.
def run(*args, seconds=60):
    command = [os.environ["PROGRAM"], *args]
    return subprocess.run(command, check=True, capture_output=True, text=True, timeout=seconds).stdout


# `source` is a path from the top of the project.
def pack(source):
    run("pack", f"{PROJECT}/{source}", "-o", "test.sail")
