// How a test runs the whole command, and the tests of its command line. The tests of whole runs on
// each other topic are in runs/.
import server/scenarios { CommandResult, read_file, run_command, write_file }
import ./model { System, Values }

// Settings files, each as its path in etc/ and its text.
pub type Settings = List<(Text, Text)>

// All that a run is given.
pub data Inputs { map: Text, times: Text, settings: Settings }

// The same inputs, with one piece of the map's text replaced.
pub fn Inputs.changing(self, was: Str, now: Str) -> Inputs {
  require @map.count(was) == 1

  Inputs { ..self, map: @map.replace(was, now) }
}

// The same inputs, with another deadline for the entry at this position.
pub fn Inputs.with_deadline(self, deadline: Int, entry: Size = 0) -> Inputs {
  field = `"deadline_ms": `
  rest = @map.split_text(field)[entry + 1]
  @changing(field + rest[..rest.bytes.skip(0, digits)], "{field}{deadline}")
}

const digits = ascii_set("0123456789")

// The same inputs, with another text in one of the settings files.
pub fn Inputs.with_file(self, path: Str, text: Str) -> Inputs {
  var changed = copy self
  at = @settings.find_where(file => file.0 == path) else panic("the inputs have this file")
  changed.settings[at].1 = text
  changed
}

pub const command = "etc --map calls.json --times times.csv"

// Plays the scene on a simulated machine that has just these files, each as its path and its text.
pub fn with_files(files: [(Text, Text)], scene: fn()) {
  scenarios.run(main, autostart: false, files: files.map(file => (file.0[..], file.1.bytes)), scene)
}

// The same, with the inputs where `command` looks for them.
pub fn with_inputs(given: Inputs, scene: fn()) {
  var files: List<(Text, Text)> = [("calls.json", given.map), ("times.csv", given.times)]
  for (path, text) in given.settings { files.push(("etc/{path}", text)) }
  with_files(files, scene)
}

// The settings files that are no longer as they were given.
pub fn changed_settings(given: Inputs) -> Settings {
  var changed = List<(Text, Text)>()
  for (path, was) in given.settings {
    now = read_file("etc/{path}") else "missing"
    if now != was { changed.push((path, now)) }
  }

  changed
}

pub data Outcome {
  exit_code: Int = 0,
  stdout: Text = "",
  stderr: Text = "",
  changed: Settings = [],
}

pub fn refusal(message: Str) -> Outcome {
  Outcome { exit_code: 2, stderr: "fit-timeouts: {message}\n" }
}

// Runs `command` on a new machine. If that exits with 0, a second run has to find nothing to do.
pub fn run_on(given: Inputs, flags: Str = "") -> Outcome {
  var outcome = Outcome {}
  with_inputs(given, () => {
    CommandResult { exit_code, stdout, stderr } = run_command("{command} {flags}")
    outcome = Outcome { exit_code, stdout, stderr, changed: changed_settings(given) }
    if exit_code == 0 {
      expect run_command(command).stdout.starts_with("The settings already fit.")
      expect changed_settings(given) == outcome.changed
    }
  })

  outcome
}

pub const shop = Inputs {
  map: `
    {"entry": "shop", "deadline_ms": 500, "services": {
      "shop": {"settings": "shop.env", "steps": [
        {"call": "pay", "timeout": "PAY", "retries": "RETRIES"}]},
      "pay": {"settings": "pay/app.json", "steps": [{"call": "bank", "timeout": "bank.ms"}]},
      "bank": {}}}
    `,
  times: "service,ms\npay,200\npay,120\nbank,80\n",
  settings: [("shop.env", "PAY=5s\nRETRIES=2\n"), ("pay/app.json", `{"bank": {"ms": 9000}}`)],
}

pub const fitted_shop: Settings = [
  ("shop.env", "PAY=250ms\nRETRIES=1\n"),
  ("pay/app.json", `{"bank": {"ms": 250}}`),
]

const report = """
  file          key       was    now  why
  pay/app.json  bank.ms  9000    250  trimmed spare time
  shop.env      PAY        5s  250ms  trimmed spare time
  shop.env      RETRIES     2      1  cut 1 retry

  The worst wait for shop goes from 15,000 ms to 500 ms. Its deadline is 500 ms.

  """

test "the files are fitted, and a second run changes nothing" with scenarios {
  expect run_on(shop) == Outcome { stdout: "{report}Changed 2 files.\n", changed: fitted_shop }
  expect run_on(Inputs { ..shop, settings: fitted_shop }, each("", "--check")) == Outcome {
    stdout: "The settings already fit. The worst wait for shop is 500 ms. Its deadline is 500 ms.\n",
  }
}

test "--check writes nothing" with scenarios {
  expect run_on(shop, each("--check", "--check --check"))
    == Outcome { exit_code: 3, stdout: "{report}This would change 2 files.\n" }
}

test "a chain that can't fit is explained, and nothing is written" with scenarios {
  stdout = """
    shop can't meet its deadline of 199 ms.
      200 ms  shop, at its tightest
      200 ms    calls pay with a timeout of 200 ms (the measured floor of pay)

    Nothing was changed.

    """
  expect run_on(shop.with_deadline(199)) == Outcome { exit_code: 1, stdout }
}

test "a mistake in any input is reported with its file, and nothing is written" with scenarios {
  expect run_on(Inputs { ..shop, map: "[]" }) == refusal("calls.json: must be an object")
  expect run_on(Inputs { ..shop, times: "service,ms\npay,x\n" })
    == refusal("times.csv: line 2: 'x' isn't a number of milliseconds")
  expect run_on(shop.with_file("shop.env", "PAY=5s\n"))
    == refusal("shop.env: RETRIES isn't set to a value in this file")
}

test "a repeated --times or --map is refused, and nothing is written" with scenarios {
  (option, value) =
    each(("--times", " more.csv"), ("--times", "=times.csv"), ("--map", " calls.json"))
  given = Inputs { ..shop, times: "service,ms\npay,4000\nbank,80\n" }
  with_inputs(given, () => {
    write_file("more.csv", "service,ms\npay,100\nbank,80\n")
    result = run_command("{command} {option}{value}")
    expect result.exit_code == 2 and result.stdout == ""
    expect result.stderr.contains("{option} was given twice")
    expect changed_settings(given) == []
  })
}

test "a settings file has to be inside the folder" with scenarios {
  (path, message) = each(
    ("gone.env", ": no such file or folder"),
    (
      "../outside.env",
      " (a path in a folder can't have . or .. as a name, an extra slash or a NUL): the path or the operation is invalid",
    ),
  )
  with_inputs(shop.changing("shop.env", path), () => {
    write_file("outside.env", shop.settings[0].1)
    expect run_command(command)
      == CommandResult { exit_code: 2, stderr: "fit-timeouts: etc/{path}{message}\n" }
  })
}

fn with_shop(scene: fn()) { with_inputs(shop, scene) }

test "an entry meets its own deadline, and another that calls it covers its work" with scenarios {
  with_shop(() => {
    write_file("etc/checkout.yaml", "stock:\n  timeout: 500ms\n")
    write_file("etc/stock.toml", "warehouse_s = 4\n")
    write_file("times.csv", "service,ms\nstock,120\nwarehouse,100\n")
    write_file(
      "calls.json",
      `{"entries": [{"service": "stock", "deadline_ms": 2500}, {"service": "checkout", "deadline_ms": 5000}],`
        + `"services": {"warehouse": {},`
        + `"checkout": {"settings": "checkout.yaml", "steps": [{"call": "stock", "timeout": "stock.timeout"}]},`
        + `"stock": {"settings": "stock.toml", "own_ms": 10, "in_seconds": ["warehouse_s"],`
        + `"steps": [{"call": "warehouse", "timeout": "warehouse_s"}]}}}`,
    )
    stdout = """
      file           key              was     now  why
      checkout.yaml  stock.timeout  500ms  2010ms  raised to cover the work of stock
      stock.toml     warehouse_s        4       2  trimmed spare time

      The worst wait for stock goes from 4,010 ms to 2,010 ms. Its deadline is 2,500 ms.
      The worst wait for checkout goes from 500 ms to 2,010 ms. Its deadline is 5,000 ms.
      This would change 2 files.

      """
    expect run_command("{command} --check") == CommandResult { exit_code: 3, stdout }
  })
}

test "an operation may be called from beneath another of its service" with scenarios {
  with_shop(() => {
    write_file("etc/orders.env", "PAY_MS=100\nDB_MS=200\n")
    write_file("etc/payment.env", "ORDERS_MS=100\n")
    write_file("times.csv", "service,ms\norders,50\npayment,80\ndb,30\n")
    write_file(
      "calls.json",
      `{"entries": [{"service": "orders", "operation": "cancel", "deadline_ms": 1000}], "services": {`
        + `"db": {}, "orders": {"settings": "orders.env", "pinned": ["DB_MS"], "operations": {`
        + `"cancel": {"steps": [{"call": "payment", "timeout": "PAY_MS"}]},`
        + `"look": {"own_ms": 5, "steps": [{"call": "db", "timeout": "DB_MS"}]}}},`
        + `"payment": {"settings": "payment.env", "own_ms": 20,`
        + `"steps": [{"call": "orders", "operation": "look", "timeout": "ORDERS_MS"}]}}}`,
    )
    stdout = """
      file         key        was  now  why
      orders.env   PAY_MS     100  225  raised to cover the work of payment
      payment.env  ORDERS_MS  100  205  raised to cover the work of orders/look

      The worst wait for orders/cancel goes from 100 ms to 225 ms. Its deadline is 1,000 ms.
      Changed 2 files.

      """
    expect run_command(command) == CommandResult { stdout }
    expect read_file("etc/orders.env") == "PAY_MS=225\nDB_MS=200\n"
    expect read_file("etc/payment.env") == "ORDERS_MS=205\n"
    expect run_command(command).stdout
      == "The settings already fit. The worst wait for orders/cancel is 225 ms. Its deadline is 1,000 ms.\n"
  })
}

const unfitted_web = "CHARGE_MS=5000\nREFUND_MS=12000\n"
const unfitted_payment = "BANK_MS=3000\nBANK_RETRIES=2\n"

// Checkouts and returns both reach the bank through BANK_MS and BANK_RETRIES.
fn write_returns(checkout_deadline: Int, return_deadline: Int) {
  map = `{"entries": [{"service": "web", "operation": "checkout", "deadline_ms": FIRST},`
    + `{"service": "web", "operation": "return", "deadline_ms": SECOND}], "services": {`
    + `"web": {"settings": "web.env", "operations": {`
    + `"checkout": {"own_ms": 50, "steps": [{"call": "payment", "operation": "charge", "timeout": "CHARGE_MS"}]},`
    + `"return": {"steps": [{"call": "payment", "operation": "refund", "timeout": "REFUND_MS"}]}}},`
    + `"payment": {"settings": "payment.env", "operations": {`
    + `"charge": {"steps": [{"call": "bank", "operation": "charge", "timeout": "BANK_MS", "retries": "BANK_RETRIES"}]},`
    + `"refund": {"steps": [{"call": "bank", "operation": "refund", "timeout": "BANK_MS", "retries": "BANK_RETRIES"}]}}},`
    + `"bank": {"operations": {"charge": {}, "refund": {}}}}}`
  write_file(
    "calls.json",
    map.replace("FIRST", "{checkout_deadline}").replace("SECOND", "{return_deadline}"),
  )
  write_file(
    "times.csv",
    "service,operation,ms\npayment,charge,500\npayment,refund,1600\nbank,charge,400\nbank,refund,1500\n",
  )
  write_file("etc/web.env", unfitted_web)
  write_file("etc/payment.env", unfitted_payment)
}

fn are_returns_unfitted() -> Bool {
  read_file("etc/web.env") == unfitted_web and read_file("etc/payment.env") == unfitted_payment
}

test "one fit suits two entries that share settings" with scenarios {
  with_shop(() => {
    write_returns(3050, 10_000)
    stdout = """
      file         key             was    now  why
      payment.env  BANK_MS        3000   1500  trimmed spare time
      payment.env  BANK_RETRIES      2      1  cut 1 retry
      web.env      CHARGE_MS      5000   3000  trimmed spare time
      web.env      REFUND_MS     12000  10000  trimmed spare time

      The worst wait for web/checkout goes from 5,050 ms to 3,050 ms. Its deadline is 3,050 ms.
      The worst wait for web/return goes from 12,000 ms to 10,000 ms. Its deadline is 10,000 ms.
      Changed 2 files.

      """
    expect run_command(command) == CommandResult { stdout }
    expect run_command(command) == CommandResult {
      stdout: """
        The settings already fit.
        The worst wait for web/checkout is 3,050 ms. Its deadline is 3,050 ms.
        The worst wait for web/return is 10,000 ms. Its deadline is 10,000 ms.

        """,
    }

    expect read_file("etc/web.env") == "CHARGE_MS=3000\nREFUND_MS=10000\n"
    expect read_file("etc/payment.env") == "BANK_MS=1500\nBANK_RETRIES=1\n"
  })
}

test "two deadlines that can't be met are both explained, with the key to split" with scenarios {
  with_shop(() => {
    write_returns(1200, 1550)
    stdout = """
      web/checkout can't meet its deadline of 1,200 ms.
        1,550 ms  web/checkout, at its tightest
           50 ms    its own work
        1,500 ms    calls payment/charge with a timeout of 1,500 ms (the work of payment/charge)
        1,500 ms  payment/charge, at its tightest
        1,500 ms    calls bank/charge with a timeout of 1,500 ms (the measured floor of bank/refund, which shares BANK_MS in payment.env)

      web/return can't meet its deadline of 1,550 ms.
        1,600 ms  web/return, at its tightest
        1,600 ms    calls payment/refund with a timeout of 1,600 ms (the measured floor of payment/refund)

      Nothing was changed.

      """
    expect run_command(command) == CommandResult { exit_code: 1, stdout }
    expect are_returns_unfitted()
  })
}

test "a lesser need of another helper names the key that they share" with scenarios {
  with_shop(() => {
    write_file("etc/web.env", "HTTP_MS=2000\n")
    write_file("times.csv", "service,ms\nbank,1200\ncarrier,900\n")
    write_file(
      "calls.json",
      `{"entries": [{"service": "web", "operation": "checkout", "deadline_ms": 800}], "services": {`
        + `"bank": {}, "carrier": {}, "web": {"settings": "web.env", "operations": {`
        + `"checkout": {"steps": [{"call": "bank", "timeout": "HTTP_MS"}]},`
        + `"track": {"steps": [{"call": "carrier", "timeout": "HTTP_MS"}]}}}}}`,
    )
    stdout = """
      web/checkout can't meet its deadline of 800 ms.
        1,200 ms  web/checkout, at its tightest
        1,200 ms    calls bank with a timeout of 1,200 ms (the measured floor of bank)
          900 ms      which also has to cover the measured floor of carrier, which shares HTTP_MS in web.env

      Nothing was changed.

      """
    expect run_command(command) == CommandResult { exit_code: 1, stdout }
  })
}

// Checkout, which has these fields, calls payment, which calls bank.
fn write_payment_chain(fields: Str, times: Str) {
  map = `{"entry": "checkout", "deadline_ms": 1000, "services": {"checkout": {FIELDS}, "bank": {},`
    + `"payment": {"settings": "payment.env", "steps": [{"call": "bank", "timeout": "BANK"}]}}}`
  write_file("calls.json", map.replace("FIELDS", fields))
  write_file("times.csv", "service,ms\n{times}")
  write_file("etc/checkout.env", "PAY=5000\n")
  write_file("etc/payment.env", "BANK=3000\n")
}

test "a pin that's too long doesn't hide the chain beneath it" with scenarios {
  with_shop(() => {
    write_payment_chain(
      `"settings": "checkout.env", "pinned": ["PAY"], "steps": [{"call": "payment", "timeout": "PAY"}]`,
      "payment,100\nbank,2000\n",
    )
    stdout = """
      checkout can't meet its deadline of 1,000 ms.
        5,000 ms  checkout, at its tightest
        5,000 ms    calls payment with a timeout of 5,000 ms (PAY in checkout.env is pinned)
        2,000 ms      which also has to cover the work of payment
        2,000 ms  payment, at its tightest
        2,000 ms    calls bank with a timeout of 2,000 ms (the measured floor of bank)

      Nothing was changed.

      """
    expect run_command(command) == CommandResult { exit_code: 1, stdout }
  })
}

test "a fixed timeout that's too long shows its floor, but not work that just fits" with scenarios {
  with_shop(() => {
    write_payment_chain(
      `"steps": [{"call": "payment", "timeout": 5000}]`,
      "payment,1500\nbank,1000\n",
    )
    stdout = """
      checkout can't meet its deadline of 1,000 ms.
        5,000 ms  checkout, at its tightest
        5,000 ms    calls payment with a timeout of 5,000 ms (fixed in the map)
        1,500 ms      which also has to cover the measured floor of payment

      Nothing was changed.

      """
    expect run_command(command) == CommandResult { exit_code: 1, stdout }
  })
}

test "a call is refused if it lacks an operation, or times for its operation" with scenarios {
  (path, was, now, message) = each(
    (
      "calls.json",
      `"bank", "operation": "refund"`,
      `"bank"`,
      "a call by payment/refund has to name one of bank's operations",
    ),
    (
      "times.csv",
      "bank,refund,1500\n",
      "",
      "there are no response times for bank/refund, which payment/refund calls",
    ),
  )
  with_shop(() => {
    write_returns(3050, 10_000)
    write_file(path, (read_file(path) else panic("it was just written")).replace(was, now))
    expect run_command(command)
      == CommandResult { exit_code: 2, stderr: "fit-timeouts: {message}\n" }
    expect are_returns_unfitted()
  })
}

// The file and the key of each row in a report's table, if it has one.
fn reported_keys(output: Str) -> Set<Text> {
  (rows, some(_)) = output.cut_text("\n\n") else return Set()
  Set.of(rows.lines()[1..].map(row => row.words().list()[..2].join(" ")))
}

test "the saved files keep every rule, with pins and shared keys" (seed: u64) with scenarios {
  drawn = System.draw(seed, is_grouped: each(false, true), has_minimums: each(false, true))
  files = drawn.files(drawn.values)
  scenarios.run(
    main,
    autostart: false,
    files: files.map(file => (file.0[..], file.1.bytes)),
    () => {
      result = run_command(command)
      saved = drawn.read_values(path => read_file(path))
      for (path, text) in drawn.files(saved) { expect read_file(path) == text }

      changed = saved.keys().filter(key => saved[key] != drawn.values[key])
      if not drawn.fits(drawn.tightest(keeps_retries: false)) {
        expect result.exit_code == 1 and changed.is_empty()
        expect result.stdout.contains("can't") or result.stdout.contains("is below")
        return
      }

      expect result.exit_code == 0 and drawn.fits(saved) and drawn.keeps_minimums(saved)
      expect changed.is_empty() == drawn.fits(drawn.values)
      expect reported_keys(result.stdout) == Set.of(changed.map(key => key.describe()))
      for key in changed {
        expect drawn.may_change(key)
        if saved[key] < drawn.values[key] { expect not drawn.has_room_for_more(key, saved) }
        if key.is_count() {
          expect saved[key] < drawn.values[key]
            and not drawn.fits(drawn.tightest(keeps_retries: true))
        }
      }
    },
  )
}

test "the order of the entries changes no value" (seed: u64) with scenarios {
  var drawn = System.draw(seed, is_grouped: true, has_minimums: each(false, true))
  var outcomes = List<(Int, Values)>()
  with_shop(() => {
    // These swaps go through every order of up to three entries.
    for turn in 0..6 {
      drawn.entries.swap(0, (1 + turn % 2) % drawn.entries.size)
      for (path, text) in drawn.files(drawn.values) { write_file(path, text) }
      result = run_command(command)
      outcomes.push((result.exit_code, drawn.read_values(path => read_file(path))))
    }
  })

  expect outcomes[0].0 is 0 | 1
  expect outcomes.all(outcome => outcome == outcomes[0])
}
