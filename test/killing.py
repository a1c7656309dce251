"""A helper for the scripts that kill the built program over and over."""
import itertools
import subprocess


def kill_until_done(run, timeout_after, check_killed=lambda: None):
    """Calls run(timeout) until the program finishes in time, and returns how often it was killed.

    timeout_after(kills) has to grow, so that even a slow machine finishes.
    """
    for kills in itertools.count():
        try:
            run(timeout_after(kills))
        except subprocess.TimeoutExpired:
            check_killed()
        else:
            assert kills > 0
            return kills
