// Runs with several entries, and with services that have several operations.
import server/scenarios
import ../main { Inputs, Outcome, Settings, refusal, run_on }

test "an entry meets its own deadline, and another that calls it covers its work" with scenarios {
  given = Inputs {
    map: `
      {"entries": [
        {"service": "stock", "deadline_ms": 2500},
        {"service": "checkout", "deadline_ms": 5000}],
      "services": {
        "checkout": {"settings": "checkout.yaml", "steps": [
          {"call": "stock", "timeout": "stock.timeout"}]},
        "stock": {"settings": "stock.toml", "own_ms": 10, "in_seconds": ["warehouse_s"], "steps": [
          {"call": "warehouse", "timeout": "warehouse_s"}]},
        "warehouse": {}}}
      `,
    times: "service,ms\nstock,120\nwarehouse,100\n",
    settings: [
      ("checkout.yaml", "stock:\n  timeout: 500ms\n"),
      ("stock.toml", "warehouse_s = 4\n"),
    ],
  }

  stdout = """
    file           key              was     now  why
    checkout.yaml  stock.timeout  500ms  2010ms  raised to cover the work of stock
    stock.toml     warehouse_s        4       2  trimmed spare time

    The worst wait for stock goes from 4,010 ms to 2,010 ms. Its deadline is 2,500 ms.
    The worst wait for checkout goes from 500 ms to 2,010 ms. Its deadline is 5,000 ms.
    This would change 2 files.

    """
  expect run_on(given, "--check") == Outcome { exit_code: 3, stdout }
}

test "an operation may be called from beneath another of its service" with scenarios {
  given = Inputs {
    map: `
      {"entries": [{"service": "orders", "operation": "cancel", "deadline_ms": 1000}], "services": {
        "orders": {"settings": "orders.env", "pinned": ["DB_MS"], "operations": {
          "cancel": {"steps": [{"call": "payment", "timeout": "PAY_MS"}]},
          "look": {"own_ms": 5, "steps": [{"call": "db", "timeout": "DB_MS"}]}}},
        "payment": {"settings": "payment.env", "own_ms": 20, "steps": [
          {"call": "orders", "operation": "look", "timeout": "ORDERS_MS"}]},
        "db": {}}}
      `,
    times: "service,ms\norders,50\npayment,80\ndb,30\n",
    settings: [("orders.env", "PAY_MS=100\nDB_MS=200\n"), ("payment.env", "ORDERS_MS=100\n")],
  }

  stdout = """
    file         key        was  now  why
    orders.env   PAY_MS     100  225  raised to cover the work of payment
    payment.env  ORDERS_MS  100  205  raised to cover the work of orders/look

    The worst wait for orders/cancel goes from 100 ms to 225 ms. Its deadline is 1,000 ms.
    Changed 2 files.

    """
  fitted: Settings = [("orders.env", "PAY_MS=225\nDB_MS=200\n"), ("payment.env", "ORDERS_MS=205\n")]
  expect run_on(given) == Outcome { stdout, changed: fitted }
  expect run_on(Inputs { ..given, settings: fitted }) == Outcome {
    stdout: "The settings already fit. The worst wait for orders/cancel is 225 ms. Its deadline is 1,000 ms.\n",
  }
}

// Checkouts and returns both reach the bank through BANK_MS and BANK_RETRIES.
const web = Inputs {
  map: `
    {"entries": [
      {"service": "web", "operation": "checkout", "deadline_ms": 3050},
      {"service": "web", "operation": "return", "deadline_ms": 10000}],
    "services": {
      "web": {"settings": "web.env", "operations": {
        "checkout": {"own_ms": 50, "steps": [
          {"call": "payment", "operation": "charge", "timeout": "CHARGE_MS"}]},
        "return": {"steps": [
          {"call": "payment", "operation": "refund", "timeout": "REFUND_MS"}]}}},
      "payment": {"settings": "payment.env", "operations": {
        "charge": {"steps": [
          {"call": "bank", "operation": "charge", "timeout": "BANK_MS", "retries": "BANK_RETRIES"}]},
        "refund": {"steps": [
          {"call": "bank", "operation": "refund", "timeout": "BANK_MS", "retries": "BANK_RETRIES"}]}}},
      "bank": {"operations": {"charge": {}, "refund": {}}}}}
    `,
  times: "service,operation,ms\n"
    + "payment,charge,500\npayment,refund,1600\nbank,charge,400\nbank,refund,1500\n",
  settings: [
    ("web.env", "CHARGE_MS=5000\nREFUND_MS=12000\n"),
    ("payment.env", "BANK_MS=3000\nBANK_RETRIES=2\n"),
  ],
}

test "one fit suits two entries that share settings" with scenarios {
  stdout = """
    file         key             was    now  why
    payment.env  BANK_MS        3000   1500  trimmed spare time
    payment.env  BANK_RETRIES      2      1  cut 1 retry
    web.env      CHARGE_MS      5000   3000  trimmed spare time
    web.env      REFUND_MS     12000  10000  trimmed spare time

    The worst wait for web/checkout goes from 5,050 ms to 3,050 ms. Its deadline is 3,050 ms.
    The worst wait for web/return goes from 12,000 ms to 10,000 ms. Its deadline is 10,000 ms.
    Changed 2 files.

    """
  fitted: Settings = [
    ("web.env", "CHARGE_MS=3000\nREFUND_MS=10000\n"),
    ("payment.env", "BANK_MS=1500\nBANK_RETRIES=1\n"),
  ]
  expect run_on(web) == Outcome { stdout, changed: fitted }
  expect run_on(Inputs { ..web, settings: fitted }) == Outcome {
    stdout: """
      The settings already fit.
      The worst wait for web/checkout is 3,050 ms. Its deadline is 3,050 ms.
      The worst wait for web/return is 10,000 ms. Its deadline is 10,000 ms.

      """,
  }
}

test "two deadlines that can't be met are both explained, with the key to split" with scenarios {
  stdout = """
    web/checkout can't meet its deadline of 1,200 ms.
      1,550 ms  web/checkout, at its tightest
         50 ms    its own work
      1,500 ms    calls payment/charge with a timeout of 1,500 ms (the work of payment/charge)
      1,500 ms  payment/charge, at its tightest
      1,500 ms    calls bank/charge with a timeout of 1,500 ms (the measured floor of bank/refund, which shares BANK_MS in payment.env)

    web/return can't meet its deadline of 1,550 ms.
      1,600 ms  web/return, at its tightest
      1,600 ms    calls payment/refund with a timeout of 1,600 ms (the measured floor of payment/refund)

    Nothing was changed.

    """
  expect run_on(web.with_deadline(1200).with_deadline(1550, entry: 1))
    == Outcome { exit_code: 1, stdout }
}

test "a call is refused if it lacks an operation, or times for its operation" with scenarios {
  expect run_on(web.changing(`"bank", "operation": "refund"`, `"bank"`))
    == refusal("a call by payment/refund has to name one of bank's operations")
  expect run_on(Inputs { ..web, times: web.times.replace("bank,refund,1500\n", "") })
    == refusal("there are no response times for bank/refund, which payment/refund calls")
}

test "a lesser need of another helper names the key that they share" with scenarios {
  given = Inputs {
    map: `
      {"entries": [{"service": "web", "operation": "checkout", "deadline_ms": 800}], "services": {
        "web": {"settings": "web.env", "operations": {
          "checkout": {"steps": [{"call": "bank", "timeout": "HTTP_MS"}]},
          "track": {"steps": [{"call": "carrier", "timeout": "HTTP_MS"}]}}},
        "bank": {},
        "carrier": {}}}
      `,
    times: "service,ms\nbank,1200\ncarrier,900\n",
    settings: [("web.env", "HTTP_MS=2000\n")],
  }

  stdout = """
    web/checkout can't meet its deadline of 800 ms.
      1,200 ms  web/checkout, at its tightest
      1,200 ms    calls bank with a timeout of 1,200 ms (the measured floor of bank)
        900 ms      which also has to cover the measured floor of carrier, which shares HTTP_MS in web.env

    Nothing was changed.

    """
  expect run_on(given) == Outcome { exit_code: 1, stdout }
}
