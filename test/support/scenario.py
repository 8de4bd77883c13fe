"""A scenario is a function whose name says what should be true."""


def run(scenario, *connections, **case):
    """Runs a scenario. If it fails, the last line printed names it and its case."""
    try:
        scenario(*connections, **case)
    except Exception as failure:
        raise AssertionError(f"in {scenario.__name__} {case or ''}") from failure
