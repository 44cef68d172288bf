#!/usr/bin/env python3
"""Trims one value in random YAML files that have aliases, and has PyYAML say what that reaches."""
import random
import re
import sys

from harness import import_or_skip, trim

yaml = import_or_skip("yaml", "PyYAML")

NEW = 100
rng = random.Random(int(sys.argv[1]) if len(sys.argv) > 1 else 1)


def draw(depth, drawn, numbers):
    """Each number is different. A list or a mapping that's used again is dumped as an alias."""
    kind = rng.randrange(2 if depth == 0 else 5)
    if kind == 0 and drawn:
        return rng.choice(drawn)
    if kind <= 1:
        return next(numbers)
    items = [draw(depth - 1, drawn, numbers) for _ in range(rng.randint(1, 3))]
    value = items if kind == 2 else {f"k{len(drawn)}-{at}": item for at, item in enumerate(items)}
    mappings = [earlier for earlier in drawn if isinstance(earlier, dict)]
    if kind == 4 and mappings:
        value["MERGE"] = rng.choice(mappings)
    drawn.append(value)
    return value


def merged_keys(mapping):
    return set(yaml.safe_load(dump(mapping)))


def draw_overriding(depth, drawn, numbers):
    """A mapping whose keys have so few names that it often sets one that it also merges."""
    def inner():
        if drawn and (depth <= 1 or rng.random() < 0.5):
            return rng.choice(drawn)
        return draw_overriding(depth - 1, drawn, numbers) if depth > 1 else {}

    value = {}
    names = ["t", "t.x", rng.choice([404, "404"]), rng.choice(["MERGE"] * 5 + ["<<"])]
    for name in rng.sample(names, rng.randint(1, 4)):
        if name == "MERGE":
            # Merged mappings share no key here, since only the mapping's own keys count as overriding.
            sources = [inner() for _ in range(rng.randint(1, 2))]
            is_list = len(sources) == 2 and not merged_keys(sources[0]) & merged_keys(sources[1])
            value[name] = sources if is_list else rng.choice([sources[0], sources[:1]])
        elif rng.random() < 0.2:
            value[name] = inner()
        else:
            value[name] = next(numbers) if rng.random() < 0.8 else rng.choice([None, {}])
    drawn.append(value)
    return value


def without_aliases(value, seen):
    """Each alias becomes a copy whose numbers are 0."""
    if not isinstance(value, (dict, list)):
        is_copy = value in seen
        seen.add(value)
        return 0 if is_copy else value
    if isinstance(value, list):
        return [without_aliases(inner, seen) for inner in value]
    return {key: without_aliases(inner, seen) for key, inner in value.items()}


def dump(table):
    return yaml.safe_dump(table, default_flow_style=rng.choice([False, None, True]), sort_keys=False,
                          width=rng.choice([30, 200])).replace("MERGE", "<<")


def keys_with(number, table):
    return [key for key, value in settings(table) if value == number]


def settings(value, path=""):
    """Yields each number with its dotted key, in the file's order."""
    for key, inner in value.items() if isinstance(value, dict) else enumerate(value):
        if isinstance(inner, int):
            yield f"{path}{key}", inner
        elif inner:
            yield from settings(inner, f"{path}{key}.")


for draw_value, wanted in [(draw, 100), (draw_overriding, 300)]:
    edited = refused = 0
    while min(edited, refused) < wanted:
        drawn, numbers = [], iter(range(1000, 10_000))
        table = {key: draw_value(3, drawn, numbers) for key in "abc"}
        written = sorted({value for _, value in settings(table)})
        if not written:
            continue
        text, number = dump(table), rng.choice(written)
        key = keys_with(number, table)[0].replace("MERGE", "<<")
        reached = keys_with(number, yaml.safe_load(text))
        own = keys_with(number, yaml.safe_load(dump(without_aliases(table, set()))))

        result, saved = trim("a.yaml", text, key, NEW)
        context = f"{key} in:\n{text}\n{result.stderr}"
        if reached == own:
            assert (result.returncode, saved) == (0, re.sub(rf"\b{number}\b", str(NEW), text)), context
            edited += 1
        else:
            assert (result.returncode, saved) == (2, text) and "would change" in result.stderr, context
            refused += 1
