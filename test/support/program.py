"""Starts the built program, whose path is in PROGRAM."""
import os
import subprocess


def output(command, lines, max_seconds=None):
    """What a command prints for this season file. It has to succeed, within any limit that's given."""
    with open("season", "w") as file:
        file.write("\n".join(lines))
    arguments = [os.environ["PROGRAM"], command, "season"]
    return subprocess.run(arguments, stdout=subprocess.PIPE, check=True, timeout=max_seconds).stdout.decode()
