#!/usr/bin/env python3
"""Writes files as people do, and not as a library would, and asks for keys that are there and keys
that aren't. A key may be edited just if it's written once, and another parser finds a number there."""
import json
import random
import sys

from harness import import_or_skip, trim

yaml = import_or_skip("yaml", "PyYAML")

OLD, NEW = 7777, 100
NAMES = ["t", "u", "a b", "x:y", "http://x", "a#b", "x:#y"]
DECOYS = [f"p, {OLD}, q", f"p, t: {OLD}, q", f"], [{OLD}", f"}}, {{t: {OLD}"]
rng = random.Random(int(sys.argv[1]) if len(sys.argv) > 1 else 1)


def names():
    return rng.choices(NAMES, k=rng.randint(1, 3))


def yaml_key(name):
    return rng.choice(["", "", "!!str "]) + rng.choice([name, name, json.dumps(name), f"'{name}'"])


def yaml_flow(depth, indent):
    def pair(name):
        colon = rng.choice([": ", " : ", f":\n{indent} "])
        return rng.choice(["", "", "? "]) + yaml_key(name) + colon + yaml_flow(depth - 1, indent)

    comma = rng.choice([", ", f"\n{indent} , ", f", # t: {OLD}, ]\n{indent} "])
    kind = rng.randrange(2 if depth == 0 else 4)
    if kind == 0:
        return str(OLD)
    if kind == 1:
        return rng.choice(["http://x:80", *map(json.dumps, DECOYS)])
    if kind == 2:
        return "{" + comma.join(map(pair, names())) + "}"
    items = [pair(name) if rng.random() < 0.5 else yaml_flow(depth - 1, indent) for name in names()]
    return "[" + comma.join(items) + "]"


def yaml_block(depth, indent=""):
    text = ""
    for name in names():
        text += f"{indent}{yaml_key(name)}:"
        if depth > 1 and rng.random() < 0.4:
            text += "\n" + yaml_block(depth - 1, indent + "  ")
        else:
            text += f" {yaml_flow(depth - 1, indent)}\n"
    if rng.random() < 0.2:
        text += f"{indent}? other\n{indent}:\n{indent}  t: text\n"
    return text


def json_object(depth):
    def value():
        inner = json_object(depth - 1) if depth > 1 else "{}"
        return rng.choice([OLD, inner, f"[{OLD}, {inner}]"])

    return "{" + ", ".join(f'"{name}": {value()}' for name in names()) + "}"


FORMATS = {"json": (json_object, json.loads), "yaml": (yaml_block, yaml.safe_load)}


def written(node, path=()):
    """Yields the dotted key of every value in the text, even one that a later one replaces."""
    if isinstance(node, yaml.ScalarNode):
        yield ".".join(path)
    elif isinstance(node, yaml.MappingNode):
        for name, inner in node.value:
            yield from written(inner, (*path, name.value))
    else:
        for at, inner in enumerate(node.value):
            yield from written(inner, (*path, str(at)))


def places(value, path=""):
    """Yields each dotted key with its container and its name there, and a few that are missing."""
    found = list(value if isinstance(value, dict) else range(len(value)))
    for name in found:
        yield f"{path}{name}", value, name
        if isinstance(value[name], (dict, list)):
            yield from places(value[name], f"{path}{name}.")
    yield from ((f"{path}{name}", None, name) for name in ["t", 1, 2] if name not in found)


for extension, (write, load) in FORMATS.items():
    for _ in range(600):
        text = write(3)
        table = load(text)
        key, container, name = rng.choice(list(places(table)))
        result, saved = trim(f"a.{extension}", text, key, NEW)
        context = f"{key} in:\n{text}\n{result.stderr}"
        is_written_once = list(written(yaml.compose(text))).count(key) == 1
        if is_written_once and container is not None and container[name] == OLD:
            container[name] = NEW
            assert (result.returncode, load(saved)) == (0, table), context
        else:
            assert (result.returncode, saved) == (2, text), context
