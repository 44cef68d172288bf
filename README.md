# fit-timeouts

An order passes through services such as checkout, stock and payment, whose timeouts were all chosen
separately. This command rewrites the timeouts and retry counts in their settings files, so that each
caller waits long enough for its *helpers*, the services that it calls, and the order still meets its
deadline. It raises timeouts that are too short, trims spare time, and cuts retries only if that isn't
enough. If a deadline can't be met, it explains the call chain and changes no file.

## Run it

You give it three things, which for this example are in [example/small](example/small). The first is a
*map* of the calls, which says where each timeout and retry count is set. Here checkout is the *entry*,
the service that has a deadline. It calls payment, which calls the bank.

```json
{
  "entry": "checkout",
  "deadline_ms": 2000,
  "services": {
    "checkout": {
      "settings": "checkout.env",
      "steps": [{ "call": "payment", "timeout": "PAYMENT_MS" }]
    },
    "payment": {
      "settings": "payment.env",
      "steps": [{ "call": "bank", "timeout": "BANK_MS", "retries": "BANK_RETRIES" }]
    },
    "bank": {}
  }
}
```

The second is a file of measured response times. A helper's slowest response is the *floor* for every
timeout on a call to it.

```csv
service,ms
payment,520
payment,1100
bank,450
bank,900
```

The third is the folder of settings files. Here checkout.env has `PAYMENT_MS=1500`, and payment.env has
`BANK_MS=5000` and `BANK_RETRIES=2`. So checkout gives up after 1.5 seconds, while payment may go on
trying the bank for 15.

From the top of this project, build the command and run it on a copy of that folder:

```sh
stet build
cp -R example/small/settings tmp/
tmp/main tmp/settings --map example/small/calls.json --times example/small/times.csv
```
```text
file          key            was   now  why
checkout.env  PAYMENT_MS    1500  2000  raised to cover the work of payment
payment.env   BANK_MS       5000  1000  trimmed spare time
payment.env   BANK_RETRIES     2     1  cut 1 retry

The worst wait for checkout goes from 1,500 ms to 2,000 ms. Its deadline is 2,000 ms.
Changed 2 files.
```

Three attempts at the bank's floor of 900 ms would miss the deadline, so one retry was cut. Checkout
now waits for both of the attempts that are left.

Add `--check` to see the changes without writing them. `--map` and `--times` are refused if they're
given twice, so put all the response times in one file.

| Exit code | Meaning |
|-|-|
| 0 | The settings fit, or have been made to |
| 1 | They can't fit |
| 2 | An input is wrong or can't be read, or a change would reach another setting |
| 3 | `--check` found changes to make |
| 4 | A file or the report couldn't be written, or another run changed a file first |

## What it reads

**The map** is JSON, and may have comments. [example/calls.json](example/calls.json) is a larger one,
with parallel calls, pauses and a pinned value.

| In | Field | Meaning |
|-|-|-|
| the map | `entry`, `deadline_ms` | The service that takes the order, and how long it may take |
| | `entries` | In place of those two, a list of entries. It's needed to name an operation |
| | `floor_percentile` | Optional. A percentile such as 99.9 to use in place of the slowest response. It's a percentage, above 1 and at most 100, so 0.99 is refused |
| | `services` | Every service by its name. One that calls nothing can be `{}` |
| an entry | `service`, `deadline_ms` | A service that takes requests, and how long it may take |
| | `operation` | Which of its operations. It's given exactly when the service has them |
| a service | `settings` | Its file's path in the folder |
| | `own_ms` | The time it spends outside its calls. The default is 0 |
| | `steps` | What it does, in order: calls, `{"parallel": [steps]}` and `{"sequence": [steps]}` |
| | `operations` | In place of those two, its operations by name, each with its `own_ms` and `steps` |
| | `pinned` | Keys that mustn't change |
| | `in_seconds` | Keys whose bare numbers are seconds, and not milliseconds |
| a call | `call` | The helper's name |
| | `operation` | Which of its operations. It's given exactly when the helper has them |
| | `timeout` | The limit on each attempt |
| | `retries` or `attempts` | Optional. `attempts` counts the first try too |
| | `min_retries` | Optional. How many of its retries a fit has to keep. It needs `retries` or `attempts` |
| | `pause`, `max_pause` | Optional. The pause before the first retry, and the longest pause |
| | `backoff` | Optional. A number that multiplies each pause to give the next |

A call's timeout, retries, attempts and pauses are each a key in the caller's file, or else a number
that's fixed. Its worst wait is every attempt running to its timeout, plus the pauses between them.
A `max_pause` of 0 is refused, since it could mean no pause or no limit. Leave it out of the map if
there's no limit.

**Response times** are CSV with the columns `service` and `ms`, and a row for each response. There may
be a column `operation` too. An operation's floor comes from its own rows, or if it has none, from its
service's rows that leave that column blank. A service without `operations` uses all its rows.

**Settings files** may be JSON, YAML, TOML, .env, .properties or .ini. The map names a nested key with
dots, as in `clients.0.timeout`. A duration looks like `250`, `250ms`, `1.5s` or `2m`.

### Whole seconds

A timeout that's listed in `in_seconds`, and written with no decimal point and no unit, takes only
*whole seconds*. So a retry may be cut, or nothing may fit, where a fraction would have fitted. Write
`5.0` in place of `5` if the service can read fractions.

### Settings that follow another

Another setting in the file may *follow* a value, through a YAML alias, a `${key}` or an .ini file's
`[DEFAULT]`. If that value would change, the command names both and changes nothing. Give the other
setting a value of its own in place of the alias or the placeholder, or pin the one that it follows.

A placeholder counts by what it stands for, so `"${caf\u00e9}"` in JSON follows `café`. A YAML mapping
doesn't follow a value through its `<<` if it sets, itself, the merged key that holds the value.

### Retries that a call needs

Cheap retries are usually kept first, so a slow call may lose all of its own. This call keeps one:

```json
{ "call": "payment", "timeout": "PAY_MS", "retries": "PAY_RETRIES", "min_retries": 1 }
```

The time is then found elsewhere. If it can't be, nothing changes, and the explanation shows
"1 retry (the minimum for PAY_RETRIES in checkout.env)".

- `min_retries` is a whole number of 0 or more. It counts retries even where the call has `attempts`,
  so a minimum of 1 means 2 attempts.
- Where calls share a key, the largest of their minimums holds.
- Retries are never added. A call that already has fewer than its minimum keeps all that it has,
  with no warning.

### Several deadlines

Checkout and returns share settings here, and one run fits them both:

```json
{
  "entries": [
    { "service": "web", "operation": "checkout", "deadline_ms": 3000 },
    { "service": "web", "operation": "return", "deadline_ms": 10000 }
  ],
  "services": {
    "web": {
      "settings": "web.env",
      "operations": {
        "checkout": { "own_ms": 50, "steps": [{ "call": "bank", "operation": "charge", "timeout": "BANK_MS" }] },
        "return": { "steps": [{ "call": "bank", "operation": "refund", "timeout": "BANK_MS" }] }
      }
    },
    "bank": { "operations": { "charge": {}, "refund": {} } }
  }
}
```

Operations share their service's `settings`, `pinned` and `in_seconds`. `BANK_MS` has one value, which
has to cover a refund and still let checkout meet its deadline. If it can't, the explanation names the
key to split: "the measured floor of bank/refund, which shares BANK_MS in web.env".

One entry may call another, and then covers its work and floor, not its deadline. Operations that no
entry leads to are fitted too.

## Limits

With the first five of these, a run can exit with 0 and leave a poor value, with no warning.

1. **Some of what you give it is ignored,** so a timeout may end up too short, or a wait too long.
   - Times are dropped if their service isn't in the map, or their operation isn't in its `operations`.
     So a misspelled name, such as `Refund` for `refund`, can lower a floor.
   - An entry's own measured times aren't used unless something calls it.
   - A `backoff` or a `max_pause` with no `pause` counts as no pauses at all.
2. **A service may go on reading a value that wasn't fitted.** That happens if a later YAML document
   sets the key again through an alias or a merge, or an .ini section sets it again in another case, as
   `t` and `T`. A save also breaks a hard link, so the file's other name keeps the old values.
3. **Some settings that follow a value aren't seen,** and change along with it unreported. A reference
   from another file is missed, even if that file is in the map, as when app.yaml uses a .env file's `T`
   as `${T}`. So are `${payment}` for a whole mapping, Spring's `${p.read-timeout}` for `p.readTimeout`,
   and a relative `${.t}`.
4. **A .env file isn't read as a shell script,** but as one setting on each line. A second setting after
   `;`, a line that's continued with `\`, `$((T * 2))` and `readonly U=$T` aren't understood. Nor is a
   value that runs over several lines in backticks, or after a `\'`. So the wrong value may be fitted,
   or another setting may change.
5. **A new value may not be the one that you'd choose.**
   - `5s` may become `697ms`, which a reader of seconds alone refuses. List the key in `in_seconds` to
     get `0.697s`.
   - Beneath a pinned timeout, the order of the calls decides which retries stay, so one slow retry may
     be kept in place of two cheap ones. Use `min_retries` for those that you need.
6. **A failed write may leave the job half done,** if the files are in more than 50 folders. The run
   exits with 4, and says to run it again.
7. **A YAML anchor's name that's used twice may stop a good run,** since an alias is taken to follow both
   anchors. Rename one of them.
8. **An explanation may blame things that aren't in the way.** That happens beneath an unpinned timeout
   whose call keeps a retry, and where parallel branches are over by different amounts.

A thousand calls take a second or two to fit, under one entry or twenty, and three thousand about 15.
It takes longer if many of them are under limits of their own.

## What's proved

The proofs start from the map, the response times and the settings as they were parsed, and cover
runs that finish. [src/rules.stet](src/rules.stet) states the rules in those terms.

- After a fit, every timeout covers the worst wait of the work beneath it, with its retries and pauses,
  and every entry meets its own deadline. That holds whichever keys are shared, and however long the
  waits are.
- No timeout is below its helper's floor. A floor is the shortest time, of 1 ms or more, that covers
  all of the helper's responses, or the share of them that the map asks for. An operation falls back on
  its service's rows with no operation only if it has no rows of its own.
- A timeout in whole seconds is given a whole number of seconds.
- Pinned values and pauses stay.
- No retry is added. Every call is left with at least its `min_retries`, or with all its retries if it
  had fewer.
- No retry is cut if changing timeouts alone could meet all the rules above.
- You're told that the settings can't fit only if no timeouts and retry counts could meet all those
  rules together.
- If the whole system already fits, no file changes.
- A value isn't changed if another setting was found to follow it. The run is refused, even where a
  different fit would have spared that value. Pin the value to get that fit.
- If any call has a `max_pause` of 0, the run says neither that the settings fit nor that they can't.
- A file's new text is the old one byte for byte, but for the values of timeouts and retry counts that
  the map names and doesn't pin.
- Each new text is handed over to be saved under its own file's path. If a save fails, the run doesn't
  end as a fit. Nothing is saved under `--check`, or when nothing fits.

Every run also checks that each new value is spelled and placed correctly. The new text is parsed again,
and nothing is saved unless it holds the fitted values, with every other key as it was. The rules above
rely on this check to get from the fitted numbers to the files' text.

## What's only tested

- The map, the times and the settings are parsed correctly: each key's value is found, and its text is
  read as the right number. The proofs and the check above rely on the same parsers, so they wouldn't
  notice a misreading. JSON, TOML and YAML are also tested against Python's parsers.
- Response times are grouped by service and operation, and the order of `entries` changes no value.
- A number with no point and no unit is recognized, and a new value keeps the old one's notation where
  it can.
- The settings that follow another are found, within the limits above, and so are the merges that are
  overridden. Random YAML merges are judged by Python's parser.
- Good inputs aren't refused as wrong, and a run finishes. Random systems with pins, shared keys, whole
  seconds, minimums, operations and several entries go through the whole command, and a separate model
  judges the saved files.
- Retries and spare time are given up in the intended order, and no single value changes further than
  it has to.
- The reports and the exit codes are right, and an explanation shows all that's in the way, beneath a
  pin too.
- Files are read and saved safely after a crash, on a full disk, with several runs at once and when
  someone edits one during a run.
