"""What the scripts share."""
import os
import pathlib
import resource
import subprocess


def run(seconds, *arguments, exit_code=0):
    def used():
        usage = resource.getrusage(resource.RUSAGE_CHILDREN)
        return usage.ru_utime + usage.ru_stime

    before = used()
    done = subprocess.run([os.environ["PROGRAM"], *arguments], capture_output=True, text=True)
    took = used() - before
    assert done.returncode == exit_code, (arguments, done.returncode, done.stderr[:300])
    assert took < seconds, f"{arguments} took {took:.2f} s"
    return done


def saved(name, text):
    pathlib.Path(name).write_text(text, encoding="utf-8")
    return name
