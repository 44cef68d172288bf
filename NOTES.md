# Notes

## Open questions about the spec
None.

## Rules that must always hold
1. No caller gives up while the work beneath it, with all its retries and pauses, may still be
   running, and every entry meets its own deadline with the same files. A timeout covers each
   operation that it's used for.
2. No timeout is left below its measured floor.
3. A pinned value stays as it is.
4. Retries are never added, and none is taken away if trimming spare time meets all the deadlines.
5. Settings that already fit don't change.
6. I'm told that it can't fit only when no settings that keep the minimums' retries could meet all
   the deadlines, and then no file is touched.
7. Nothing in my files changes but the timeouts and retry counts that the map names.
8. A timeout in whole seconds is never given a fraction. Every rule about fitting speaks of the
   values that each setting can take.
9. No other setting changes through a YAML alias or merge.
10. The order of `entries` never changes a fitted value.
11. A fit never costs me a retry that a minimum asks for.
12. A run that exits 0 has saved its changes, and an overlapping run never undoes one to a key that
    its own map doesn't name.
13. How a placeholder is escaped never decides whether a run is refused.
14. A pin that's too long never hides something else that I'd have to mend.

## Other rules
- If a pinned timeout is below its floor, the settings can't fit. If one call chain can't fit, the
  others aren't rewritten either.
- A caller that gives up too early is raised if there's room, before its helpers are trimmed.
- Every call keeps a first retry before any keeps a second, unless its first can't fit. Cheaper
  retries are kept first. Those that a minimum holds count as the call's first, second and so on.
- All of a call's retries are ranked by the cost of its first, even if a minimum holds that one. The
  cost is what it adds to all the entries' worst waits, summed, at the tightest settings, which
  include the other calls' minimums.
- The timeouts that are most generous, in proportion to the least they could be, are trimmed first.
  No trimmed timeout is left where its next larger value would also fit. A timeout is never raised
  further than it has to be, and pauses never change.
- Calls that name the same key in the same file share one value, which has to suit them all, so
  the largest of their minimums holds. A pin by one service holds for all that share the file.
- Operations that no entry leads to are fitted too, with no deadline of their own, so a timeout
  there may rise without limit. A key that they share with an entry's calls has to suit them too.
- An entry that's called by another meets its own deadline. Its callers cover its work and its floor,
  and not that deadline.
- `payment/refund` is only how an operation is shown. A service of that name is a different thing.
- Measured times and growing pauses are rounded up to whole milliseconds. A percentile is by nearest
  rank, no floor is below 1 ms, and times for services that aren't called are ignored. So are rows
  that name an operation that isn't among their service's `operations`. A blank cell names none.
- Each pause grows from the last one after that's rounded up, so ten pauses from 10 ms at 1.1 count
  as 187 ms.
- A new value keeps the old one's notation where it can. `5s` may become `697ms`, but a value that
  had a fraction or is listed in `in_seconds` stays in seconds.
- The map is refused if it has an unknown field, service or operation, operations that call each
  other in a circle, a called one with no measured times, a key with two meanings, a timeout that's
  shared with a call beneath it, or a key in `pinned` or `in_seconds` that no call uses.
- It's also refused for `entries` beside `entry` or `deadline_ms`, `operations` beside `own_ms` or
  `steps`, empty `entries` or `operations`, an operation with an empty name, an entry that's listed
  twice (even with another deadline), or a call or an entry that lacks a needed operation. So `entry`
  can't name a service that has operations. Any of these fields counts as left out if it's `null`.
- A `min_retries` is refused if it's negative, fractional or text, or on a call with neither `retries`
  nor `attempts`, even if it's 0. `null` counts as left out.
- A value is refused if it's missing, set twice, negative or finer than a millisecond, or if it has a
  leading zero or is a YAML anchor or alias. So is a timeout of 0, which often means "no limit", and
  a value in a JSON or YAML mapping that a later key of the same name replaces.
- A setting follows another in the same file through a YAML alias, `${key}` or `${list[0].key}`,
  `$KEY` in .env, or `%(key)s`, `${section:key}` or `[DEFAULT]` in an .ini file, even if the
  service's reader ignores `[DEFAULT]`. A reference in any other notation isn't seen.
- A placeholder counts by what it stands for, once the file's format has read its escapes and joined
  its lines. A backslash is itself in .env and .ini files, in TOML's single quotes and outside YAML's
  double ones. `${a:b}` follows both `a` and a key named `a:b`.
- If a value that's followed would change, the command doesn't look for another fit that spares it.
- Only a mapping's own key overrides a merge, even with no value. An earlier mapping in
  `<<: [*a, *b]` doesn't, nor does a key of another type (`"404"` for `404`) or one that's on a line
  of its own after `?`. A quoted `"<<"` isn't a merge. No override is seen if either mapping has a
  line that goes on after its closing quote or bracket, as in a template.
- The map names a key by what it stands for, so `"caf\u00e9"` in a file is the key `café`.
- No number is found in a value that goes on after its closing quote or bracket, or under a YAML
  key that's on a line of its own after `?`.
- Settings files are UTF-8, and are reached with no link, `.` or `..` in their paths. One file can't
  have two names in the map.
- An explanation shows the tightest settings that are allowed, and leaves out the parallel branches,
  floors and helpers' work that aren't in the way. Mending all that it shows is enough, unless a
  timeout in whole seconds would have to be under a second.
- Beneath a pinned or fixed timeout, an explanation shows the floors and work that would still break
  the limit with every pin lowered, and any work that has a pin of its own to lower. Steps in sequence
  are in the way together. The limit is a deadline, or a pin above that's too short for this work.
- The report has a line for each entry, and an explanation starts with a paragraph for each deadline
  that can't be met, both in the listed order. Where a call's reason, or a "which also has to cover"
  row under it, names a helper other than the one that it calls, it also names the key that they share.
- An explanation gives a call's retries as "the minimum for KEY in FILE", unless the count is pinned
  or fixed in the map. That's so even where the call has fewer than its minimum.
- Each file is replaced whole and keeps its mode. A crash can leave some files old and some new, and
  the next run fits them from there. Nothing more is saved once someone else is found to have edited
  a file during the run.
- Runs on one folder take turns. Before a run saves in a folder inside its own, it waits for any other
  run there. If that one changed a file that it had read, it exits with 4 and says to run it again.
