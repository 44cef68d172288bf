#!/usr/bin/env python3
"""Fits a large generated system, and checks the files with Python's own parser and arithmetic."""
import json
import random
import sys

from harness import read_json_settings, run_timed, write_json_settings, write_map, write_times

LAYERS, WIDTH, SAMPLES = 5, int(sys.argv[1]) if len(sys.argv) > 1 else 60, 1_000_000
rng = random.Random(1)


def name(layer, index):
    return f"s{layer}-{index}"


def generate(share_in_seconds, share_with_minimum):
    """Each service calls three of the next layer: one, and then two in parallel."""
    services, settings = {}, {}

    def call(caller, helper):
        key = f"to{len(settings[caller])}"
        unit, longest = ("seconds", 60) if rng.random() < share_in_seconds else ("ms", 60_000)
        settings[caller][key] = {unit: rng.randint(1, longest), "retries": rng.randint(0, 3)}
        step = {"call": helper, "timeout": f"{key}.{unit}", "retries": f"{key}.retries",
                "pause": 10, "backoff": 2}
        if share_with_minimum and rng.random() < share_with_minimum:
            step["min_retries"] = rng.randint(1, 2)
        return step

    def add(caller, steps):
        in_seconds = [f"{key}.seconds" for key, values in settings[caller].items() if "seconds" in values]
        services[caller] = {"settings": f"{caller}.json", "own_ms": rng.randint(0, 9), "steps": steps,
                            "in_seconds": in_seconds}

    settings["checkout"] = {}
    add("checkout", [{"parallel": [call("checkout", name(0, i)) for i in range(WIDTH)]}])
    for layer in range(LAYERS):
        for index in range(WIDTH):
            caller = name(layer, index)
            settings[caller] = {}
            calls = [call(caller, name(layer + 1, i)) for i in rng.sample(range(WIDTH), 3)]
            add(caller, [calls[0], {"parallel": calls[1:]}])
    services.update({name(LAYERS, index): {} for index in range(WIDTH)})
    return services, settings


def measure(helpers):
    """Writes random response times, and returns each helper's slowest."""
    scales = {helper: rng.randint(5, 200) for helper in helpers}
    floors = dict.fromkeys(helpers, 1)
    rows = []
    for helper in rng.choices(helpers, k=SAMPLES):
        ms = rng.randint(1, scales[helper])
        floors[helper] = max(floors[helper], ms)
        rows.append(f"{helper},{ms}")
    write_times(rows)
    return floors


def check(services, old_settings, floors, deadline):
    work = {}

    def work_of(service):
        if service not in work:
            steps = services[service].get("steps", [])
            settings = read_json_settings(service) if steps else {}
            work[service] = services[service].get("own_ms", 0) + sum(
                wait_of(step, service, settings) for step in steps)
        return work[service]

    def wait_of(step, caller, settings):
        if "parallel" in step:
            return max(wait_of(branch, caller, settings) for branch in step["parallel"])
        key = step["timeout"].split(".")[0]
        values = settings[key]
        ms, retries = values["ms"] if "ms" in values else values["seconds"] * 1000, values["retries"]
        assert isinstance(ms, int), (caller, key)
        assert ms >= floors[step["call"]] and ms >= work_of(step["call"]), (caller, key)
        had = old_settings[caller][key]["retries"]
        assert min(step.get("min_retries", 0), had) <= retries <= had, (caller, key)
        return ms * (retries + 1) + sum(10 * 2**retry for retry in range(retries))

    for service in services:
        work_of(service)
    assert work["checkout"] <= deadline


def fit(services, deadline, *flags):
    write_map({"entry": "checkout", "deadline_ms": deadline, "services": services})
    return run_timed(*flags).returncode


for share_in_seconds, share_with_minimum, deadline in [(0, 0, 30_000), (0.5, 0, 150_000), (0, 0.3, 500_000)]:
    services, settings = generate(share_in_seconds, share_with_minimum)
    floors = measure([service for service in services if service != "checkout"])
    write_json_settings(settings)

    assert fit(services, 100) == 1
    assert fit(services, deadline) == 0
    check(services, settings, floors, deadline)
    assert fit(services, deadline, "--check") == 0
