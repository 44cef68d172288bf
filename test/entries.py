#!/usr/bin/env python3
"""Fits a thousand calls under twenty entries, in two orders, and checks the files in Python."""
import functools
import json
import random
import sys

from harness import read_json_settings, run_timed, write_json_settings, write_map, write_times

ENTRIES, SERVICES, WIDTH = 20, 12, int(sys.argv[1]) if len(sys.argv) > 1 else 10
rng = random.Random(1)


def generate(has_hub):
    """Entries call operations of their own, or all call one large one. Some call an entry too."""
    services, settings, floors = {}, {}, {}

    def add(service, operation, steps):
        fields = services.setdefault(service, {"settings": f"{service}.json", "operations": {}})
        fields["operations"][operation] = {"own_ms": rng.randint(0, 9), "steps": steps}
        keys = settings.setdefault(service, {})
        fields["in_seconds"] = [f"{key}.seconds" for key in keys if "seconds" in keys[key]]
        floors[service, operation] = rng.randint(5, 200)
        return service, operation

    def call(caller, helper, may_share):
        keys = settings.setdefault(caller, {})
        key = rng.choice(list(keys)) if may_share and keys and rng.random() < 0.1 else f"to{len(keys)}"
        unit, longest = ("seconds", 60) if rng.random() < 0.2 else ("ms", 60_000)
        unit, _ = keys.setdefault(key, {unit: rng.randint(1, longest), "retries": rng.randint(0, 3)})
        return {"call": helper[0], "operation": helper[1], "timeout": f"{key}.{unit}",
                "retries": f"{key}.retries", "pause": 10}

    leaves = [add(f"db{index % SERVICES}", f"op{index}", []) for index in range(200)]
    if has_hub:
        calls = [call("hub", leaf, False) for leaf in rng.choices(leaves, k=60 * WIDTH)]
        helper = add("hub", "all", [{"parallel": calls}])
    for entry in range(ENTRIES):
        steps = [call("web", ("web", f"op{entry - 1}"), False)] if entry % 5 == 4 else []
        for index in range(WIDTH):
            if not has_hub:
                service = f"s{rng.randrange(SERVICES)}"
                calls = [call(service, leaf, True) for leaf in rng.sample(leaves, 4)]
                helper = add(service, f"op{entry}-{index}", calls[:2] + [{"parallel": calls[2:]}])
            steps.append(call("web", helper, False))
        add("web", f"op{entry}", steps[:3] + [{"parallel": steps[3:]}])
    return services, settings, floors


def check(fitted, entries):
    @functools.cache
    def work_of(service, operation):
        work = services[service]["operations"][operation]
        return work["own_ms"] + sum(wait_of(step, service) for step in work["steps"])

    def wait_of(step, caller):
        if "parallel" in step:
            return max(wait_of(branch, caller) for branch in step["parallel"])
        key, helper = step["timeout"].split(".")[0], (step["call"], step["operation"])
        values = fitted[caller][key]
        ms, retries = values["ms"] if "ms" in values else values["seconds"] * 1000, values["retries"]
        assert isinstance(ms, int) and ms >= max(floors[helper], work_of(*helper)), (caller, key)
        assert 0 <= retries <= settings[caller][key]["retries"], (caller, key)
        return ms * (retries + 1) + 10 * retries

    for entry in entries:
        assert work_of(entry["service"], entry["operation"]) <= entry["deadline_ms"], entry


def fit(entries):
    """Starts from the generated settings, and returns the run's result and the settings after it."""
    write_json_settings(settings)
    write_map({"entries": entries, "services": services})
    return run_timed(), {service: read_json_settings(service) for service in settings}


for has_hub in [False, True]:
    services, settings, floors = generate(has_hub)
    write_times((f"{service},{operation},{ms}" for (service, operation), ms in floors.items()),
                columns="service,operation,ms")
    entries = [{"service": "web", "operation": f"op{entry}", "deadline_ms": rng.randint(30_000, 90_000)}
               for entry in range(ENTRIES)]

    result, after = fit([{**entry, "deadline_ms": 100} for entry in entries])
    assert result.returncode == 1 and after == settings
    assert result.stdout.count("can't meet its deadline") == ENTRIES

    result, fitted = fit(entries)
    assert result.returncode == 0 and "cut 1 retry" in result.stdout
    check(fitted, entries)
    assert fit(entries[::-1])[1] == fitted
