# Reviews

## 2027-01-08, at ce9e0f3

Three bugs: a change that reaches another setting unreported, and two misleading explanations. I found
no wrong fitted value, no lost data and no panic.

### What I tried
- 6,000 drawn systems with minimums, attempts, pins, shared keys, whole seconds, growing pauses and one
  or two entries, judged by a model of my own. The exit codes, saved bytes, retries kept and spare time
  all agreed, in either order of entries.
- About a hundred odd inputs: all six formats, look-alike and repeated keys, aliases and placeholders,
  files cut short, bad CSV, and `min_retries` at its edges.
- Links, a file's owner and mode, four runs at once, a file replaced during a run, inputs from pipes, a
  report that can't be written, and 600 files under a limit of 256 open ones.
- Size. 1,000 parallel calls took 4 s, and 3,000 took 26 s. The slowest was a contrived one, at 45 s: 300
  parallel calls with 2,147,483,647 retries each, a backoff of 1.01 and a deadline of ten minutes.

### Bugs, worst first

**1. A .properties setting changes unreported if its placeholder has an escaped colon.**

```json
{"entry": "checkout", "deadline_ms": 1000, "services": {"payment": {},
  "checkout": {"settings": "app.properties", "steps": [{"call": "payment", "timeout": "pay.timeout"}]}}}
```
```properties
pay.timeout=5000
refund.timeout=${pay.timeout\:3000}
```
The times are `payment,100`.

- Right: exit 2, name both keys and change nothing, as it does for `${pay.timeout:3000}`. Nothing else
  in the files may change (NOTES.md, rule 7). This isn't another notation: Java reads the two as the same
  value, and `Properties.store` writes the escaped one. I checked both with Java.
- Seen: exit 0, with `pay.timeout=1000` saved. So `refund.timeout` drops from 5,000 to 1,000 too, and the
  report doesn't mention it.

**2. An explanation hides a chain that can't fit, if it's beneath a pinned timeout that's too long.**

```json
{"entry": "checkout", "deadline_ms": 1000, "services": {"bank": {},
  "checkout": {"settings": "a.env", "pinned": ["PAY"], "steps": [{"call": "payment", "timeout": "PAY"}]},
  "payment": {"settings": "a.env", "steps": [{"call": "bank", "timeout": "BANK"}]}}}
```
a.env has `PAY=5000` and `BANK=3000`. The times are `payment,100` and `bank,2000`.

- Right: show the pin, and also bank's floor of 2,000 ms, which alone is twice the deadline. SPEC.md says
  that it "explains any call chain that can't fit", and NOTES.md that "mending all that it shows is enough".
- Seen: only the pin. Unpin `PAY`, or set it to 1000, and the next run fails too, and only then names bank.

```text
checkout can't meet its deadline of 1,000 ms.
  5,000 ms  checkout, at its tightest
  5,000 ms    calls payment with a timeout of 5,000 ms (PAY in a.env is pinned)
```

**3. Beneath a call that keeps a retry, an explanation blames things that aren't in the way.**

```json
{"entry": "checkout", "deadline_ms": 1000, "services": {"bank": {}, "fraud": {},
  "checkout": {"settings": "a.env", "steps": [
    {"call": "payment", "timeout": "PAY", "retries": "R", "min_retries": 1}]},
  "payment": {"settings": "a.env", "steps": [{"parallel": [
    {"call": "bank", "timeout": "BANK"}, {"call": "fraud", "timeout": "FRAUD"}]}]}}}
```
a.env has `PAY=5000`, `R=3`, `BANK=3000` and `FRAUD=3000`. The times are `payment,20`, `bank,1000` and
`fraud,10`.

- Right: leave out the rows for 20 ms and 10 ms. Each attempt may take 500 ms, and with `bank,500` and no
  other change, it fits. NOTES.md says that branches and floors that aren't in the way are left out.
- Seen:

```text
checkout can't meet its deadline of 1,000 ms.
  2,000 ms  checkout, at its tightest
  2,000 ms    calls payment with a timeout of 1,000 ms (the work of payment), 1 retry (the minimum for R in a.env)
     20 ms      which also has to cover the measured floor of payment
  1,000 ms  payment, at its tightest
  1,000 ms    in parallel
  1,000 ms      calls bank with a timeout of 1,000 ms (the measured floor of bank)
     10 ms      calls fraud with a timeout of 10 ms (the measured floor of fraud)
```

### For the owner to decide
These aren't counted as bugs, and README.md or NOTES.md allows most of them. I tried each, and each ends
with exit 0 and no warning.

- **A misspelled name in the times lowers a floor.** With the rows `b,,100` and `b,Refund,4000`, the
  timeout on `b/refund` is trimmed from 5,000 ms to 1,000. Should ignored rows be reported?
- **`5s` becomes `697ms`,** which a reader of seconds alone, such as a gRPC service config, refuses.
  Listing the key in `in_seconds` gives `0.697s`, but only NOTES.md says so.
- **Some references aren't seen, so those settings change too.** They include `${T}` in another file, even
  one that's in the map, Spring's `${p.read-timeout}` for `p.readTimeout`, and a relative `${.t}`. In a
  .env file they include `U=$((T * 2))` and `readonly U=$T`.
- **A second value can be missed.** In a .env file with `T=5000` and then `A=1; T=7000`, only the first is
  fitted, and a shell would still get 7000. The same goes for `t` and then `T` in one .ini section, if the
  reader ignores case.
- **A call with 0 retries and a `min_retries` of 1** gets "The settings already fit". That's the open
  question in NOTES.md. It's the case that you'd meet first, if an earlier fit has cut the retries.
- **A hard link is broken by a save.** The file's other name keeps the old values.
