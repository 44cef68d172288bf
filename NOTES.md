# Notes

## Open questions about the spec
None.

## Rules that must always hold
All the rules here speak of the map, the times and the settings as the command reads them. README.md's
limits say where a service may read them differently.

1. No caller gives up while the work beneath it, with all its retries and pauses, may still be
   running, and every entry meets its own deadline with the same files. A timeout covers each
   operation that it's used for.
2. No timeout is left below its measured floor.
3. A pinned value stays as it is, even if the settings then can't fit.
4. Retries are never added. None is taken away if a minimum asks for it, or if trimming spare time
   meets all the deadlines.
5. Settings that already fit don't change.
6. I'm told that it can't fit only when no settings that keep these rules could meet all the
   deadlines, and then no file is touched.
7. No byte of my files changes but those of the timeouts and retry counts that the map names. No
   other setting changes through a YAML alias or merge, or through any other reference that's seen.
8. A timeout in whole seconds is never given a fraction. Every rule about fitting speaks of the
   values that each setting can take.
9. The order of `entries` never changes a fitted value.
10. A run that exits 0 has saved its changes, and an overlapping run never undoes one to a key that
    its own map doesn't name.
11. In JSON, YAML, TOML and .properties, how a placeholder is escaped never decides whether a run is
    refused.
12. A pin that's too long never hides something else that I'd have to mend.

## Other rules

### Fitting
- A caller that gives up too early is raised if there's room, before its helpers are trimmed.
- Every call keeps a first retry before any keeps a second, unless its first can't fit. Those that a
  minimum holds count as the call's first, second and so on.
- Beyond that, a call's retries are ranked by the cost of its first, even if a minimum holds that one.
  The cost is what it adds to all the entries' worst waits, summed, at the tightest settings, which
  include the other calls' minimums. A retry that's only beneath a pinned timeout adds nothing.
- The timeouts that are most generous, in proportion to the least they could be, are trimmed first.
- A pin by one service holds for all that share the file.
- An operation that no entry leads to has no deadline, so a timeout there may rise without limit.
- Measured times are rounded up to whole milliseconds. So is each pause, before the next grows from
  it, so ten pauses from 10 ms at 1.1 count as 187 ms.
- A value in seconds that had a fraction stays in seconds, so `2.5s` may become `1.75s`.

### What's refused
- The map is refused if it has any of these:
  - an unknown field, service or operation, or an operation with an empty name
  - `entries` beside `entry` or `deadline_ms`, or `operations` beside `own_ms` or `steps`
  - empty `entries` or `operations`, or an entry that's listed twice, even with another deadline
  - operations that call each other in a circle, or a called one with no measured times
  - a key with two meanings, or a key in `pinned` or `in_seconds` that no call uses
  - a timeout that's shared with a call beneath it
  - a `min_retries` in quotes, or even one of 0 on a call with neither `retries` nor `attempts`
- Any of those fields counts as left out if it's `null`.
- A value is refused if it's missing, negative or finer than a millisecond, or if it has a leading
  zero or is a YAML anchor or alias. So is a timeout of 0, which often means "no limit".
- A value is also refused if its key is read twice, or it's in a JSON or YAML mapping that a later
  key of the same name replaces.
- No number is found in a value that goes on after its closing quote or bracket, or under a YAML
  key that's on a line of its own after `?`.
- Settings files are UTF-8, and are reached with no symbolic link, `.` or `..` in their paths. One
  file can't have two names in the map.

### Keys, and settings that follow them
- The map names a key by what it stands for, once the file's format has read its escapes and joined
  its lines, just as a placeholder does. A backslash is itself in .env and .ini files, in TOML's
  single quotes and outside YAML's double ones.
- Besides those that README.md gives, these references are seen, and no others: `${list[0].key}`,
  `$KEY` or `${KEY-default}` in .env, and `%(key)s` or `${section:key}` in .ini. `${a:b}` follows both
  `a` and a key named `a:b`. `[DEFAULT]` counts even if the service's reader ignores it.
- Only a mapping's own key overrides a merge, even with no value. An earlier mapping in
  `<<: [*a, *b]` doesn't, nor does a key of another type (`"404"` for `404`) or one that's on a line
  of its own after `?`. A quoted `"<<"` isn't a merge. No override is seen if either mapping has a
  line that goes on after its closing quote or bracket, as in a template.

### Reports and explanations
- The report has a line for each entry, and an explanation starts with a paragraph for each deadline
  that can't be met, both in the listed order.
- `payment/refund` is only how an operation is shown. A service of that name is a different thing.
- An explanation shows the tightest settings that are allowed. Mending all that it shows is enough,
  unless a timeout in whole seconds would have to be under a second.
- It leaves out a parallel branch, or a floor or work beneath an unpinned timeout, that would still
  fit if the whole overrun came off that one step or timeout.
- Beneath a pinned or fixed timeout, it shows the floors and work that would still break the limit
  with every pin lowered, and any work that has a pin of its own to lower. Steps in sequence are in
  the way together. The limit is a deadline, or a pin above that's too short for this work.
- Every row that blames a helper other than the one that's called names the key that they share.
- A call's retries are put down to its minimum even where it has fewer, unless the count is pinned
  or fixed in the map.

### Saving
- Each file is replaced whole and keeps its mode. A crash can leave some files old and some new, and
  the next run fits them from there.
- Runs on one folder take turns. Before a run saves in a folder inside its own, it waits for any other
  run there.
- Once a run finds that anyone has changed a file that it had read, it saves nothing more, exits with
  4 and says to run it again.
