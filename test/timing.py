"""Measures the commands that the other scripts run."""
import resource


def processor_seconds():
    """Unlike the clock, this leaves out the time that other scripts take."""
    usage = resource.getrusage(resource.RUSAGE_CHILDREN)
    return usage.ru_utime + usage.ru_stime
