"""Starts the built program, and sets a script up to do so."""
import os
import resource
import subprocess
import sys
import time


def launch(*arguments, stdout=subprocess.PIPE, zone="UTC"):
    """Starts the built program, and doesn't wait for it."""
    command = [os.environ["PROGRAM"], *map(str, arguments)]
    env = {**os.environ, "TZ": zone}
    return subprocess.Popen(command, stdout=stdout, stderr=subprocess.PIPE, text=True, env=env)


def finish(process):
    """Waits for a program that was launched, and returns its exit code and its output."""
    stdout, stderr = process.communicate()
    return subprocess.CompletedProcess(process.args, process.returncode, stdout, stderr)


def run(*arguments, **options):
    return finish(launch(*arguments, **options))


def own_report(*arguments, exit_code=0):
    """Returns the report on this process's timers."""
    ran = run(*arguments, os.getpid())
    assert ran.returncode == exit_code, (ran.returncode, arguments[:6], ran.stderr)
    return ran.stdout


def at(moment):
    """Returns the option for a change at this moment, which is in seconds since 1970."""
    return time.strftime("--at=%FT%TZ", time.gmtime(moment))


def full_disk():
    return os.open("/dev/full", os.O_WRONLY)


def skip(reason):
    with open(os.environ["SKIP_FILE"], "w") as file:
        file.write(reason)
    sys.exit()


def raise_file_limit():
    """Returns how many files this process may now have open."""
    _, most_files = resource.getrlimit(resource.RLIMIT_NOFILE)
    resource.setrlimit(resource.RLIMIT_NOFILE, (most_files, most_files))
    return most_files
