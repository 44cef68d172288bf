# fit-timeouts

Rewrites the timeouts and retry counts in services' settings files, so that each caller waits long
enough for its helpers and each entry, such as checkout, still meets its deadline. It raises timeouts
that are too short, trims spare time, and cuts retries only if that isn't enough. If any deadline
can't be met, it explains the call chain and changes no file.

## Run it

```sh
stet build
cp -R example/settings tmp/settings
tmp/main tmp/settings --map example/calls.json --times example/times.csv
```
```text
file           key                     was     now  why
checkout.yaml  payment.timeout          1s  1519ms  raised to cover the work of payment
checkout.yaml  shipping.retries          1       0  cut 1 retry
checkout.yaml  shipping.timeout         5s  1441ms  trimmed spare time
checkout.yaml  stock.timeout            2s   430ms  trimmed spare time
payment.toml   fraud.timeout_ms        400     147  trimmed spare time
shipping.json  carrier.maxAttempts       3       1  cut 2 retries
shipping.json  carrier.timeoutSeconds   10       1  trimmed spare time
stock.env      WAREHOUSE_TIMEOUT_MS     50      85  raised to cover the measured floor of warehouse

The worst wait for checkout goes from 11,090 ms to 3,000 ms. Its deadline is 3,000 ms.
Changed 4 files.
```

Add `--check` to see the changes without writing them. `--map` and `--times` are refused if they're
given twice, so put all the response times in one file.

| Exit code | Meaning |
|-|-|
| 0 | The settings fit, or have been made to |
| 1 | They can't fit |
| 2 | An input is wrong or can't be read, or a change would reach another setting |
| 3 | `--check` found changes to make |
| 4 | A file or the report couldn't be written, or another run changed a file first |

## What it reads

**Settings files** are in the folder that you name, and may be JSON, YAML, TOML, .env, .properties or
.ini. A nested key is written with dots, as in `clients.0.timeout`. A duration looks like `250`,
`250ms`, `1.5s` or `2m`.

A timeout that's listed in `in_seconds`, and written with no decimal point and no unit, takes only
*whole seconds*. So a retry may be cut, or nothing may fit, where a fraction would have fitted. Write
`5.0` in place of `5` if the service can read fractions.

Another setting in the file may *follow* a value, through a YAML alias, a `${key}` or an .ini file's
`[DEFAULT]`. A placeholder counts by what it stands for, so `"${caf\u00e9}"` in JSON follows `café`.
If that value would change, the command names both and changes nothing. Give the other setting a value
of its own in place of the alias or the placeholder, or pin the one that it follows.
A YAML mapping doesn't follow a value through its `<<` if it sets, itself, the merged key that holds
the value.

Two limits to know of:

- A reference from another file isn't seen. If app.yaml uses a .env file's `T` as `${T}`, it changes
  along with `T`, and that isn't reported.
- A .env file isn't read as a shell script. It has one setting on each line, so a second one after
  `;`, a line that's continued with `\`, and `$((T * 2))` aren't understood.

**Response times** are CSV with the columns `service` and `ms`, and a row for each response. A
service's slowest response is the floor for every timeout on a call to it. There may be a column
`operation` too. An operation's floor comes from its own rows, or if it has none, from its service's
rows that name no operation. A service without `operations` uses all its rows.

**The map** is JSON, and may have comments. See [example/calls.json](example/calls.json).

| In | Field | Meaning |
|-|-|-|
| the map | `entry`, `deadline_ms` | The service that takes the order, and how long it may take |
| | `entries` | In place of those two, a list of entries. It's needed to name an operation |
| | `floor_percentile` | Optional. A percentile such as 99.9 to use in place of the slowest response. It's a percentage, above 1 and at most 100, so 0.99 is refused |
| | `services` | Every service by its name. One that calls nothing can be `{}` |
| an entry | `service`, `deadline_ms` | A service that takes requests, and how long it may take |
| | `operation` | Which of its operations. It's given exactly when the service has them |
| a service | `settings` | Its file's path in the folder |
| | `own_ms` | The time it spends outside its calls. The default is 0 |
| | `steps` | What it does, in order: calls, `{"parallel": [steps]}` and `{"sequence": [steps]}` |
| | `operations` | In place of those two, its operations by name, each with its `own_ms` and `steps` |
| | `pinned` | Keys that mustn't change |
| | `in_seconds` | Keys whose bare numbers are seconds, and not milliseconds |
| a call | `call` | The helper's name |
| | `operation` | Which of its operations. It's given exactly when the helper has them |
| | `timeout` | The limit on each attempt |
| | `retries` or `attempts` | Optional. `attempts` counts the first try too |
| | `min_retries` | Optional. How many of its retries a fit has to keep. It needs `retries` or `attempts` |
| | `pause`, `max_pause` | Optional. The pause before the first retry, and the longest pause |
| | `backoff` | Optional. A number that multiplies each pause to give the next |

A call's timeout, retries, attempts and pauses are each a key in the caller's file, or else a number
that's fixed. Its worst wait is every attempt running to its timeout, plus the pauses between them.
A `max_pause` of 0 is refused, since it could mean no pause or no limit. Leave it out of the map if
there's no limit.

## Retries that a call needs

Cheap retries are kept first, so a slow call may lose all of its own. To have it keep one:

```json
{ "call": "payment", "timeout": "PAY_MS", "retries": "PAY_RETRIES", "min_retries": 1 }
```

The time is then found elsewhere. If it can't be, nothing changes, and the explanation shows
"1 retry (the minimum for PAY_RETRIES in checkout.env)".

- `min_retries` is a whole number of 0 or more. It counts retries even where the call has `attempts`,
  so a minimum of 1 means 2 attempts.
- Where calls share a key, the largest of their minimums holds.
- Retries are never added. A call that already has fewer than its minimum keeps all that it has,
  with no warning.

## Several deadlines

Checkout and returns share settings here, and one run fits them both:

```json
{
  "entries": [
    { "service": "web", "operation": "checkout", "deadline_ms": 3000 },
    { "service": "web", "operation": "return", "deadline_ms": 10000 }
  ],
  "services": {
    "web": {
      "settings": "web.env",
      "operations": {
        "checkout": { "own_ms": 50, "steps": [{ "call": "bank", "operation": "charge", "timeout": "BANK_MS" }] },
        "return": { "steps": [{ "call": "bank", "operation": "refund", "timeout": "BANK_MS" }] }
      }
    },
    "bank": { "operations": { "charge": {}, "refund": {} } }
  }
}
```

Operations share their service's `settings`, `pinned` and `in_seconds`. `BANK_MS` has one value, which
has to cover a refund and still let checkout meet its deadline. If it can't, the explanation names the
key to split: "the measured floor of bank/refund, which shares BANK_MS in web.env".

One entry may call another, and then covers its work and floor, not its deadline. Operations that no
entry leads to are fitted too.

## What's proved

The proofs start from the map, the response times and the settings as they were parsed, and cover
runs that finish. [src/rules.stet](src/rules.stet) states the rules in those terms.

- After a fit, every timeout covers the worst wait of the work beneath it, with its retries and pauses,
  and every entry meets its own deadline. That holds whichever keys are shared, and however long the
  waits are.
- No timeout is below its helper's floor. A floor is the shortest time, of 1 ms or more, that covers
  all of the helper's responses, or the share of them that the map asks for. An operation falls back on
  its service's rows with no operation only if it has no rows of its own.
- A timeout in whole seconds is given a whole number of seconds.
- Pinned values and pauses stay.
- No retry is added. Every call is left with at least its `min_retries`, or with all its retries if it
  had fewer.
- No retry is cut if changing timeouts alone could meet all the rules above.
- You're told that the settings can't fit only if no timeouts and retry counts could meet all those
  rules together.
- If the whole system already fits, no file changes.
- A value isn't changed if another setting was found to follow it. The run is refused, even where a
  different fit would have spared that value. Pin the value to get that fit.
- If any call has a `max_pause` of 0, the run says neither that the settings fit nor that they can't.
- A file's new text is the old one byte for byte, but for the values of timeouts and retry counts that
  the map names and doesn't pin.
- Each new text is handed over to be saved under its own file's path. If a save fails, the run doesn't
  end as a fit. Nothing is saved under `--check`, or when nothing fits.

**Checked on every run:** that a new value is spelled and placed correctly. The new text is parsed again,
and nothing is saved unless it holds the fitted values, with every other key as it was. The rules above
rely on this check to get from the fitted numbers to the files' text.

**Only tested:**

- Parsing the map, the times and the settings: where a key's value is, and which number its text means.
  The proofs and the check above rely on the same parsers, so they wouldn't notice a misreading. JSON,
  TOML and YAML are also tested against Python's parsers.
- Grouping the response times by service and operation, and that the order of `entries` changes no value.
- Telling that a number has no point and no unit, and that a new one keeps the old one's notation.
- Finding the settings that follow another, however a placeholder is escaped, and the merges that are
  overridden. Drawn YAML merges are judged by Python's parser. A setting that's missed changes along
  with the one that it follows.
- That good inputs aren't refused as wrong, and that a run finishes. Drawn systems with pins, shared
  keys, whole seconds, minimums, operations and several entries go through the whole command, and a
  separate model judges the saved files.
- Which retries and spare time go first, and that no single value changes further than it has to.
- The reports and the exit codes, and whether an explanation shows just what's in the way, beneath a
  pin too. It may show too much beneath an unpinned timeout that keeps a retry, or where parallel
  branches are over by different amounts. [REVIEWS.md](REVIEWS.md) has a case of each.
- Reading and writing the disk, and what happens after a crash, on a full disk, with several runs at once
  or when someone edits a file during a run.

A thousand calls take a second or two to fit, under one entry or twenty, and three thousand about 15.
It takes longer if many of them are under limits of their own.
