"""Runs the built program on the store `park`, for the scripts beside this file."""
import os
import subprocess
import time

PROGRAM = os.environ["PROGRAM"]


def run(*arguments, lines=()):
    """Runs a command that has to succeed, prints how long it took, and returns its output."""
    text, began = "".join(lines), time.monotonic()
    done = subprocess.run([PROGRAM, "park", *arguments], input=text, check=True, text=True, stdout=subprocess.PIPE)
    print(f"{time.monotonic() - began:7.3f} s  {' '.join(arguments)}")
    return done.stdout


def output_lines(*arguments):
    return run(*arguments).splitlines()


def start(command, text=""):
    """Starts a command, and gives it all of its input."""
    process = subprocess.Popen([PROGRAM, "park", command], stdin=subprocess.PIPE, text=True)
    process.stdin.write(text)
    process.stdin.close()
    return process


def kill(process):
    """Returns whether the command had already finished. It mustn't have failed."""
    process.kill()
    assert process.wait() in (0, -9), f"{process.args[-1]} exited with {process.returncode}"
    return process.returncode == 0
