"""Runs the built program for the scripts in this folder."""
import math
import os
import resource
import subprocess


def knot(args, panel="", seconds=None):
    """Returns the finished run. It's killed once it has had `seconds` of the processor's time."""
    def limit_time():
        if seconds is not None:
            resource.setrlimit(resource.RLIMIT_CPU, (math.ceil(seconds),) * 2)

    return subprocess.run([os.environ["PROGRAM"], *args.split()], input=panel, capture_output=True,
                          text=True, preexec_fn=limit_time)


def output_of(run):
    """Returns what a run printed, which has to have succeeded."""
    assert run.returncode == 0, (run.args, run.returncode, run.stderr)
    return run.stdout
