#!/usr/bin/env python3
"""Trims one value in random YAML files that have aliases, and has PyYAML say what that reaches."""
import json
import os
import random
import re
import subprocess
import sys

try:
    import yaml
except ImportError as error:
    with open(os.environ["SKIP_FILE"], "w") as file:
        file.write(f"needs PyYAML: {error}")
    sys.exit(0)

NEW = 100
rng = random.Random(int(sys.argv[1]) if len(sys.argv) > 1 else 1)


def draw(depth, drawn, numbers):
    """Each number is different. A list or a mapping that's used again is dumped as an alias."""
    kind = rng.randrange(2 if depth == 0 else 5)
    if kind == 0 and drawn:
        return rng.choice(drawn)
    if kind <= 1:
        return next(numbers)
    items = [draw(depth - 1, drawn, numbers) for _ in range(rng.randint(1, 3))]
    value = items if kind == 2 else {f"k{len(drawn)}-{at}": item for at, item in enumerate(items)}
    mappings = [earlier for earlier in drawn if isinstance(earlier, dict)]
    if kind == 4 and mappings:
        value["MERGE"] = rng.choice(mappings)
    drawn.append(value)
    return value


def settings(value, path=""):
    """Yields each number with its dotted key, in the file's order."""
    for key, inner in value.items() if isinstance(value, dict) else enumerate(value):
        if isinstance(inner, int):
            yield f"{path}{key}", inner
        else:
            yield from settings(inner, f"{path}{key}.")


def trim(text, key):
    with open("etc/a.yaml", "w") as file:
        file.write(text)
    caller = {"settings": "a.yaml", "steps": [{"call": "b", "timeout": key}]}
    with open("calls.json", "w") as file:
        json.dump({"entry": "a", "deadline_ms": NEW, "services": {"a": caller, "b": {}}}, file)
    command = [os.environ["PROGRAM"], "etc", "--map", "calls.json", "--times", "times.csv"]
    result = subprocess.run(command, capture_output=True, text=True)
    with open("etc/a.yaml") as file:
        return result, file.read()


os.mkdir("etc")
with open("times.csv", "w") as file:
    file.write(f"service,ms\nb,{NEW}\n")

edited = refused = 0
while min(edited, refused) < 100:
    drawn, numbers = [], iter(range(1000, 10_000))
    table = {key: draw(3, drawn, numbers) for key in "abc"}
    text = yaml.safe_dump(table, default_flow_style=rng.choice([False, None, True]), sort_keys=False,
                          width=rng.choice([30, 200])).replace("MERGE", "<<")
    number = rng.randrange(1000, next(numbers))
    key = next(key for key, value in settings(table) if value == number)
    reached = [key for key, value in settings(yaml.safe_load(text)) if value == number]

    result, saved = trim(text, key)
    context = f"{key} in:\n{text}\n{result.stderr}"
    if reached == [key]:
        assert (result.returncode, saved) == (0, re.sub(rf"\b{number}\b", str(NEW), text)), context
        edited += 1
    else:
        assert (result.returncode, saved) == (2, text) and "would change" in result.stderr, context
        refused += 1
