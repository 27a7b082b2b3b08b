"""What the scripts that time a long list share.

Each step is timed by the processor time of the page's thread, so a busy machine matters little.
"""
MAX_SECONDS = 5


def seconds_spent(tab):
    """Waits until the page has been drawn and is still, and returns its time so far."""
    tab.call("Runtime.evaluate", awaitPromise=True, expression="""
        new Promise(done => requestAnimationFrame(() => setTimeout(done)))
    """)
    tab.until("document.getAnimations().length == 0")
    metrics = tab.call("Performance.getMetrics")["metrics"]
    return next(it["value"] for it in metrics if it["name"] == "TaskDuration")


def timed(tab, name, step, words):
    start = seconds_spent(tab)
    step()
    tab.wait_for(words)
    spent = seconds_spent(tab) - start
    print(f"{name}: {spent:.1f} s")
    assert spent < MAX_SECONDS, f"{name} took {spent:.1f} s"
