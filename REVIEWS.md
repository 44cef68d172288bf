# Reviews

## 2027-01-08, at ce9e0f3

Three bugs: a change that reaches another setting unreported, and two misleading explanations. I found
no wrong fitted value, no lost data and no panic.

### What I tried
- 6,000 drawn systems with minimums, attempts, pins, shared keys, whole seconds, growing pauses and one
  or two entries, judged by a model of my own. The exit codes, saved bytes, retries kept and spare time
  all agreed, in either order of entries.
- About a hundred odd inputs: all six formats, look-alike and repeated keys, aliases and placeholders,
  files cut short, bad CSV, and `min_retries` at its edges.
- Links, a file's owner and mode, four runs at once, a file replaced during a run, inputs from pipes, a
  report that can't be written, and 600 files under a limit of 256 open ones.
- Size. 1,000 parallel calls took 4 s, and 3,000 took 26 s. The slowest was a contrived one, at 45 s: 300
  parallel calls with 2,147,483,647 retries each, a backoff of 1.01 and a deadline of ten minutes.

### Bugs, worst first

**1. A .properties setting changes unreported if its placeholder has an escaped colon.**

```json
{"entry": "checkout", "deadline_ms": 1000, "services": {"payment": {},
  "checkout": {"settings": "app.properties", "steps": [{"call": "payment", "timeout": "pay.timeout"}]}}}
```
```properties
pay.timeout=5000
refund.timeout=${pay.timeout\:3000}
```
The times are `payment,100`.

- Right: exit 2, name both keys and change nothing, as it does for `${pay.timeout:3000}`. Nothing else
  in the files may change (NOTES.md, rule 7). This isn't another notation: Java reads the two as the same
  value, and `Properties.store` writes the escaped one. I checked both with Java.
- Seen: exit 0, with `pay.timeout=1000` saved. So `refund.timeout` drops from 5,000 to 1,000 too, and the
  report doesn't mention it.

**2. An explanation hides a chain that can't fit, if it's beneath a pinned timeout that's too long.**

```json
{"entry": "checkout", "deadline_ms": 1000, "services": {"bank": {},
  "checkout": {"settings": "a.env", "pinned": ["PAY"], "steps": [{"call": "payment", "timeout": "PAY"}]},
  "payment": {"settings": "a.env", "steps": [{"call": "bank", "timeout": "BANK"}]}}}
```
a.env has `PAY=5000` and `BANK=3000`. The times are `payment,100` and `bank,2000`.

- Right: show the pin, and also bank's floor of 2,000 ms, which alone is twice the deadline. SPEC.md says
  that it "explains any call chain that can't fit", and NOTES.md that "mending all that it shows is enough".
- Seen: only the pin. Unpin `PAY`, or set it to 1000, and the next run fails too, and only then names bank.

```text
checkout can't meet its deadline of 1,000 ms.
  5,000 ms  checkout, at its tightest
  5,000 ms    calls payment with a timeout of 5,000 ms (PAY in a.env is pinned)
```

**3. Beneath a call that keeps a retry, an explanation blames things that aren't in the way.**

```json
{"entry": "checkout", "deadline_ms": 1000, "services": {"bank": {}, "fraud": {},
  "checkout": {"settings": "a.env", "steps": [
    {"call": "payment", "timeout": "PAY", "retries": "R", "min_retries": 1}]},
  "payment": {"settings": "a.env", "steps": [{"parallel": [
    {"call": "bank", "timeout": "BANK"}, {"call": "fraud", "timeout": "FRAUD"}]}]}}}
```
a.env has `PAY=5000`, `R=3`, `BANK=3000` and `FRAUD=3000`. The times are `payment,20`, `bank,1000` and
`fraud,10`.

- Right: leave out the rows for 20 ms and 10 ms. Each attempt may take 500 ms, and with `bank,500` and no
  other change, it fits. NOTES.md says that branches and floors that aren't in the way are left out.
- Seen:

```text
checkout can't meet its deadline of 1,000 ms.
  2,000 ms  checkout, at its tightest
  2,000 ms    calls payment with a timeout of 1,000 ms (the work of payment), 1 retry (the minimum for R in a.env)
     20 ms      which also has to cover the measured floor of payment
  1,000 ms  payment, at its tightest
  1,000 ms    in parallel
  1,000 ms      calls bank with a timeout of 1,000 ms (the measured floor of bank)
     10 ms      calls fraud with a timeout of 10 ms (the measured floor of fraud)
```

### For the owner to decide
These aren't counted as bugs, and README.md or NOTES.md allows most of them. I tried each, and each ends
with exit 0 and no warning.

- **A misspelled name in the times lowers a floor.** With the rows `b,,100` and `b,Refund,4000`, the
  timeout on `b/refund` is trimmed from 5,000 ms to 1,000. Should ignored rows be reported?
- **`5s` becomes `697ms`,** which a reader of seconds alone, such as a gRPC service config, refuses.
  Listing the key in `in_seconds` gives `0.697s`, but only NOTES.md says so.
- **Some references aren't seen, so those settings change too.** They include `${T}` in another file, even
  one that's in the map, Spring's `${p.read-timeout}` for `p.readTimeout`, and a relative `${.t}`. In a
  .env file they include `U=$((T * 2))` and `readonly U=$T`.
- **A second value can be missed.** In a .env file with `T=5000` and then `A=1; T=7000`, only the first is
  fitted, and a shell would still get 7000. The same goes for `t` and then `T` in one .ini section, if the
  reader ignores case.
- **A call with 0 retries and a `min_retries` of 1** gets "The settings already fit". That's the open
  question in NOTES.md. It's the case that you'd meet first, if an earlier fit has cut the retries.
- **A hard link is broken by a save.** The file's other name keeps the old values.

## 2027-01-08, a second review, at 94439ce

Five more bugs: a lost save, three misread files and a misleading explanation. The code hasn't changed
since the review above, so its bugs still stand. I found no fault in the fitting itself, and no panic.

### What I tried
- 5,000 drawn systems with operations (some unreached), percentiles, mixed units and up to five entries,
  judged by a model of my own. The saved values and the report's keys and waits all passed.
- About a hundred more odd inputs: several YAML documents, values over several lines, templates, numbers
  at the 64-bit limit, and the command line.
- One folder inside another, 120 runs sent SIGINT, SIGTERM or SIGKILL, a write that fails, and ACLs.
  After a signal, the next run always finished the job and left no stray file. ACLs are kept.
- Size. 1,000 entries with three calls each took 3 s. Chains 2,000 deep that can't fit, and files of
  several megabytes, took under 2 s.

### Bugs, worst first
Bugs 1 to 4 use this map, with the file and key that each gives, and the times `payment,100`.

```json
{"entry": "checkout", "deadline_ms": 1000, "services": {"payment": {},
  "checkout": {"settings": "FILE", "steps": [{"call": "payment", "timeout": "KEY"}]}}}
```

**1. A save is lost if two runs overlap, and one's folder is inside the other's.**

outer.json names `A` in pay/a.env, and inner.json names `B` in a.env.

```sh
printf 'A=5000\nB=5000\n' > s/pay/a.env
tmp/main s --map outer.json --times t.csv & tmp/main s/pay --map inner.json --times t.csv; wait
```

- Right: both values end as 1000, or one run exits with 4. Exit 0 means that the settings have been made
  to fit, and a run may change only the values that its map names (NOTES.md, rule 7).
- Seen: in 179 of 200 tries, both exit with 0 and say "Changed 1 file.", but one of the values is back at
  5000. With the same folder given to both, none of 200 lost a save.

**2. A value that a later YAML document sets again isn't refused, if it's set through a merge or an alias.**

The key is `payment.timeout`, in app.yaml.

```yaml
payment:
  timeout: 5000
---
slow: &slow
  timeout: 7000
payment:
  <<: *slow
```

- Right: exit 2, since a value that's set twice is refused (NOTES.md). That's what happens if the second
  `payment` has `timeout: 7000` written out, and PyYAML gives it that value either way.
- Seen: exit 0, with the 5000 changed to 1000, and a worst wait of 1,000 ms reported. A service that lays
  later documents over earlier ones still waits 7,000 ms. A plain alias in place of the merge does the same.

**3. A setting changes unreported if its placeholder names a whole mapping.**

The key is `payment.timeout`, in app.yaml.

```yaml
payment:
  timeout: 5000
refund: ${payment}
```

- Right: exit 2 and name both, as it does for `payment: &p` with `refund: *p`. README.md and NOTES.md say
  that a setting follows another through `${key}`. OmegaConf and Hydra share a block in this way, though I
  had neither to check it with.
- Seen: exit 0, with 1000 saved, and no mention of `refund`.

**4. Another .env setting changes, if its value runs over several lines in backticks, or after a `\'`.**

The key is `T`, in a.env, which is either of these:

```text
T=5000
OPTS='it\'s
--wait ${T}'
```
```text
WORKER_ENV=`
T=5000
`
```

- Right: exit 2 and change nothing (NOTES.md, rule 7). In the first, `OPTS` follows `T`. In the second, `T`
  isn't set, and the command says so if the backticks are double quotes.
- Seen: exit 0, with `T=1000` saved in each. python-dotenv then reads a different `OPTS`, and Node's
  `util.parseEnv` a different `WORKER_ENV`.

**5. An explanation blames things that aren't in the way, if two branches are over by different amounts.**

It looks like bug 3 of the first review, but needs no retries.

```json
{"entry": "checkout", "deadline_ms": 1000, "services": {"stock": {}, "payment": {"own_ms": 20},
  "checkout": {"settings": "a.env", "steps": [{"parallel": [
    {"call": "stock", "timeout": "STOCK"}, {"call": "payment", "timeout": "PAYMENT"}]}]}}}
```
a.env has `STOCK=5000` and `PAYMENT=5000`. The times are `stock,3000` and `payment,1100`.

- Right: leave out the three rows for 20 ms, since payment may take 1,000. NOTES.md says that helpers'
  work that isn't in the way is left out.
- Seen:

```text
checkout can't meet its deadline of 1,000 ms.
  3,000 ms  checkout, at its tightest
  3,000 ms    in parallel
  3,000 ms      calls stock with a timeout of 3,000 ms (the measured floor of stock)
  1,100 ms      calls payment with a timeout of 1,100 ms (the measured floor of payment)
     20 ms        which also has to cover the work of payment
     20 ms  payment, at its tightest
     20 ms    its own work
```

**More inputs for bug 1 of the first review.** A placeholder is also missed if a `\` continues it on the
next line of a .properties file, and in `{"caf\u00e9": 5000, "b": "${caf\u00e9}"}`, as Python writes JSON.

### For the owner to decide
These aren't counted as bugs. I tried each, and the first five end with exit 0 and no warning.

- **If `--times` is given twice, the first file is ignored.** With `payment,4000` in the first and
  `payment,100` in the second, the timeout is trimmed to 1,000 ms. Should it be refused, or both be read?
- **`backoff` or `max_pause` with no `pause` counts as no pauses at all.** Four attempts get 250 ms each
  under a deadline of 1,000, so any real pause breaks it.
- **A `floor_percentile` of 0.99 means 0.99%, and not 99%.** With responses of 100, 4000, 4000 and 4000 ms,
  the timeout is trimmed to 1,000.
- **An entry's own measured times are ignored if nothing calls it.** One that was measured at 9,000 ms is
  reported to have a worst wait of 1,000.
- **Beneath a pinned timeout, the order of calls decides which retries stay.** Under a pin of 1,000 ms,
  calls of 400, 100 and 100 ms in sequence have a retry each. The slow one's is kept, and both cheap ones are
  cut. With the order reversed, or no pin, only the slow one's is cut. That fits NOTES.md's definition of
  cost, but README.md's "Cheap retries are kept first" wouldn't lead you to expect it.
- **With over 50 services in folders of their own, a failed write leaves the job half done.** When the last
  of 60 files couldn't be written, 50 had already changed. With 50 files, none had. It exits with 4, and
  says to run it again.
- **A YAML anchor's name that's used again stops a good run.** With `payment: &d` in one document, and
  `stock: &d` and `shipping: *d` in the next, it exits with 2, saying that payment's timeout would change
  `shipping` too.
