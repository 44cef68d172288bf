#!/usr/bin/env python3
"""Edits one value in each of many random files, and has other parsers check what changed."""
import json
import random
import sys

from harness import import_or_skip, read_settings, run, write_map, write_settings, write_times

tomllib = import_or_skip("tomllib", "Python 3.11")
yaml = import_or_skip("yaml", "PyYAML")

OLD, NEW = 7777, 100
rng = random.Random(int(sys.argv[1]) if len(sys.argv) > 1 else 1)

# Text that looks like a setting, or like the end of one.
PIECES = [f"a: {OLD}", f"b = {OLD}", "\n", "\n  ", " ", " # ", "- ", "'", '"', "\\", "[", "]", "{", "}",
          ", ", "---", "é", "&x", "*x", "|", "words " * 9]


def draw(depth):
    kind = rng.randrange(3 if depth == 0 else 6)
    if kind == 0:
        return OLD
    if kind == 1:
        return "".join(rng.choices(PIECES, k=rng.randrange(5)))
    if kind == 2:
        return rng.choice([True, 1.5, [], {}])
    if kind == 3:
        return [draw(depth - 1) for _ in range(rng.randint(1, 3))]
    return draw_table(depth - 1)


def draw_table(depth):
    return {key: draw(depth) for key in rng.sample(["a", "b", "c-d", "e f"], rng.randint(1, 4))}


def places(value, path):
    """Yields the container, the key and the dotted path of each number that could be edited."""
    for key, inner in value.items() if isinstance(value, dict) else enumerate(value):
        if isinstance(inner, (dict, list)):
            yield from places(inner, path + [str(key)])
        elif inner == OLD:
            yield value, key, ".".join(path + [str(key)])


def toml_value(value):
    if isinstance(value, dict):
        return "{" + ", ".join(f'"{key}" = {toml_value(inner)}' for key, inner in value.items()) + "}"
    if isinstance(value, list):
        return "[" + rng.choice([", ", ", # ]\n"]).join(map(toml_value, value)) + "]"
    if isinstance(value, str) and "'" not in value:
        return f"'''\n{value}'''"  # TOML drops that first line break.
    return json.dumps(value)


def toml_table(table, path=""):
    pairs = sections = ""
    for key, value in table.items():
        name = f'"{key}"' if " " in key else key
        is_tables = isinstance(value, list) and value and all(isinstance(v, dict) for v in value)
        if isinstance(value, dict) and rng.random() < 0.7:
            sections += f"[{path}{name}]\n" + toml_table(value, f"{path}{name}.")
        elif is_tables:
            sections += "".join(f"[[{path}{name}]]\n" + toml_table(v, f"{path}{name}.") for v in value)
        else:
            pairs += f"{name} = {toml_value(value)}\n"
    return pairs + sections


def yaml_document(table):
    return yaml.safe_dump(table, default_flow_style=rng.choice([False, None, True]), sort_keys=False,
                          indent=rng.choice([2, 4]), width=rng.choice([30, 200]),
                          allow_unicode=rng.random() < 0.5, explicit_start=rng.random() < 0.2)


FORMATS = {
    "json": (lambda table: json.dumps(table, indent=rng.choice([None, 2])), json.loads),
    "toml": (toml_table, tomllib.loads),
    "yaml": (yaml_document, yaml.safe_load),
}

services, expected = {"helper": {}}, {}
while len(expected) < 600:
    table = draw_table(3)
    editable = list(places(table, []))
    if not editable:
        continue
    extension = rng.choice(list(FORMATS))
    path = f"{len(expected)}.{extension}"
    write_settings(path, FORMATS[extension][0](table))
    container, key, dotted = rng.choice(editable)
    container[key] = NEW
    expected[path] = table
    services[path] = {"settings": path, "steps": [{"call": "helper", "timeout": dotted}]}

# The deadline has room for each timeout's floor and no more.
services["all"] = {"steps": [{"parallel": [{"call": path, "timeout": NEW} for path in expected]}]}
write_map({"entry": "all", "deadline_ms": NEW, "services": services})
write_times(f"{service},{NEW}" for service in services)

result = run()
assert result.returncode == 0, result.stderr
for path, table in expected.items():
    text = read_settings(path)
    assert FORMATS[path.split(".")[1]][1](text) == table, f"{path} is now:\n{text}"
