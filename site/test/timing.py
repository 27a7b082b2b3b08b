"""What the scripts that time a long list share.

Each step is timed by the processor time of the page's thread, so a busy machine matters little.
"""
import json

MAX_SECONDS = 5


def evaluate(tab, script):
    return tab.call("Runtime.evaluate", expression=script)["result"].get("value")


def saved(tab):
    return json.loads(evaluate(tab, "localStorage.mailing"))


def wait_for(tab, words):
    tab.until(f"document.body?.textContent.includes({json.dumps(words)})")


def seconds_spent(tab):
    """Waits until the page has been drawn and is still, and returns its time so far."""
    tab.call("Runtime.evaluate", awaitPromise=True, expression="""
        new Promise(done => requestAnimationFrame(() => setTimeout(done)))
    """)
    tab.until("document.getAnimations().length == 0")
    metrics = tab.call("Performance.getMetrics")["metrics"]
    return next(it["value"] for it in metrics if it["name"] == "TaskDuration")


def timed(tab, name, step, words):
    start = seconds_spent(tab)
    step()
    wait_for(tab, words)
    spent = seconds_spent(tab) - start
    print(f"{name}: {spent:.1f} s")
    assert spent < MAX_SECONDS, f"{name} took {spent:.1f} s"


def click_text(tab, selector, words):
    tab.until(f"""{{
        const found = [...document.querySelectorAll('{selector}')]
            .find(it => it.textContent.trim() == '{words}')
        found?.click()
        found != null
    }}""")
