// Runs with pauses between retries, and with calls that have to keep some retries.
import server/scenarios
import ../main { Inputs, Outcome, Settings, refusal, run_on }

test "pauses grow as far as max_pause" with scenarios {
  given = Inputs {
    map: `
      {"entry": "checkout", "deadline_ms": 1000, "services": {
        "checkout": {"settings": "checkout.env", "steps": [
          {"call": "payment", "timeout": "T", "retries": "R", "pause": "P", "backoff": 2,
            "max_pause": 250}]},
        "payment": {}}}
      `,
    times: "service,ms\npayment,100\n",
    settings: [("checkout.env", "T=5000\nR=3\nP=100\n")],
  }

  stdout = """
    file          key   was  now  why
    checkout.env  T    5000  112  trimmed spare time

    The worst wait for checkout goes from 20,550 ms to 998 ms. Its deadline is 1,000 ms.
    Changed 1 file.

    """
  expect run_on(given) == Outcome { stdout, changed: [("checkout.env", "T=112\nR=3\nP=100\n")] }
}

test "a max_pause of 0 is refused, as a key or as a number" with scenarios {
  given = Inputs {
    map: `
      {"entry": "checkout", "deadline_ms": 1000, "services": {
        "checkout": {"settings": "checkout.env", "steps": [
          {"call": "bank", "timeout": "T", "retries": "R", "pause": "P", "max_pause": "CAP"}]},
        "bank": {}}}
      `,
    times: "service,ms\nbank,300\n",
    settings: [("checkout.env", "T=300\nR=2\nP=1000\nCAP=0\n")],
  }

  complaint = "gives checkout's call to bank a max_pause of 0, which could mean no pause or no "
    + "limit, so leave it out of the map if there's no limit"
  expect run_on(given) == refusal("checkout.env: CAP {complaint}")
  expect run_on(given.changing(`"CAP"`, "0")) == refusal("the map {complaint}")
}

const checkout = Inputs {
  map: `
    {"entry": "checkout", "deadline_ms": 1000, "services": {
      "checkout": {"settings": "checkout.env", "own_ms": 50, "steps": [
        {"call": "payment", "timeout": "PAY_MS", "retries": "PAY_RETRIES", "min_retries": 1},
        {"call": "stock", "timeout": "STOCK_MS", "retries": "STOCK_RETRIES"}]},
      "payment": {},
      "stock": {}}}
    `,
  times: "service,ms\npayment,400\nstock,100\n",
  settings: [("checkout.env", "PAY_MS=400\nPAY_RETRIES=3\nSTOCK_MS=100\nSTOCK_RETRIES=2\n")],
}

test "a call keeps its minimum, and the time is found elsewhere" with scenarios {
  stdout = """
    file          key            was  now  why
    checkout.env  PAY_RETRIES      3    1  cut 2 retries
    checkout.env  STOCK_RETRIES    2    0  cut 2 retries

    The worst wait for checkout goes from 1,950 ms to 950 ms. Its deadline is 1,000 ms.
    Changed 1 file.

    """
  fitted: Settings = [
    ("checkout.env", "PAY_MS=400\nPAY_RETRIES=1\nSTOCK_MS=100\nSTOCK_RETRIES=0\n"),
  ]
  expect run_on(checkout) == Outcome { stdout, changed: fitted }
  expect run_on(Inputs { ..checkout, settings: fitted }) == Outcome {
    stdout: "The settings already fit. The worst wait for checkout is 950 ms. Its deadline is 1,000 ms.\n",
  }
}

test "a minimum that leaves no way to fit is explained" with scenarios {
  pausing = checkout.changing(`"min_retries": 1`, `"min_retries": 1, "pause": 50`)
  stdout = """
    checkout can't meet its deadline of 900 ms.
      1,000 ms  checkout, at its tightest
         50 ms    its own work
        850 ms    calls payment with a timeout of 400 ms (the measured floor of payment), 1 retry (the minimum for PAY_RETRIES in checkout.env) and 50 ms of pauses
        100 ms    calls stock with a timeout of 100 ms (the measured floor of stock)

    Nothing was changed.

    """
  expect run_on(pausing.with_deadline(900)) == Outcome { exit_code: 1, stdout }
}

test "a negative minimum is refused" with scenarios {
  outcome = run_on(checkout.changing(`"min_retries": 1`, `"min_retries": -1`))
  expect outcome.exit_code == 2 and outcome.stdout == "" and outcome.stderr.contains("min_retries")
  expect outcome.changed == []
}

test "a call with fewer retries than its minimum keeps them, and gets no more" with scenarios {
  given = checkout.changing(`"min_retries": 1`, `"min_retries": 5`)
  loose = run_on(given.with_deadline(9000))
  expect loose.exit_code == 0 and loose.changed == []

  tight = run_on(given.with_deadline(1750))
  expect tight.exit_code == 0
  expect tight.changed
    == [("checkout.env", "PAY_MS=400\nPAY_RETRIES=3\nSTOCK_MS=100\nSTOCK_RETRIES=0\n")]
}

test "a dearer first retry is kept before the second of a call with a minimum" with scenarios {
  given = Inputs {
    map: checkout.with_deadline(550).changing(`"own_ms": 50`, `"own_ms": 0`).map,
    times: "service,ms\npayment,100\nstock,150\n",
    settings: [("checkout.env", "PAY_MS=100\nPAY_RETRIES=3\nSTOCK_MS=150\nSTOCK_RETRIES=1\n")],
  }

  stdout = """
    file          key          was  now  why
    checkout.env  PAY_RETRIES    3    1  cut 2 retries

    The worst wait for checkout goes from 700 ms to 500 ms. Its deadline is 550 ms.
    Changed 1 file.

    """
  expect run_on(given) == Outcome {
    stdout,
    changed: [("checkout.env", "PAY_MS=100\nPAY_RETRIES=1\nSTOCK_MS=150\nSTOCK_RETRIES=1\n")],
  }
}

test "shared attempts keep the largest minimum, which counts retries" with scenarios {
  given = Inputs {
    map: `
      {"entries": [
        {"service": "web", "operation": "checkout", "deadline_ms": 1000},
        {"service": "web", "operation": "return", "deadline_ms": 5000}],
      "services": {
        "web": {"settings": "web.env", "operations": {
          "checkout": {"steps": [
            {"call": "bank", "timeout": "BANK_MS", "attempts": "BANK_ATTEMPTS", "min_retries": 1},
            {"call": "tax", "timeout": "TAX_MS", "retries": "TAX_RETRIES"}]},
          "return": {"steps": [
            {"call": "bank", "timeout": "BANK_MS", "attempts": "BANK_ATTEMPTS", "min_retries": 2}]}}},
        "bank": {},
        "tax": {}}}
      `,
    times: "service,ms\nbank,300\ntax,60\n",
    settings: [("web.env", "BANK_MS=500\nBANK_ATTEMPTS=4\nTAX_MS=60\nTAX_RETRIES=1\n")],
  }

  stdout = """
    file     key            was  now  why
    web.env  BANK_ATTEMPTS    4    3  cut 1 retry
    web.env  BANK_MS        500  313  trimmed spare time
    web.env  TAX_RETRIES      1    0  cut 1 retry

    The worst wait for web/checkout goes from 2,120 ms to 999 ms. Its deadline is 1,000 ms.
    The worst wait for web/return goes from 2,000 ms to 939 ms. Its deadline is 5,000 ms.
    This would change 1 file.

    """
  expect run_on(given, "--check") == Outcome { exit_code: 3, stdout }
}

test "a caller is raised to cover the minimum beneath it" with scenarios {
  given = Inputs {
    map: `
      {"entry": "checkout", "deadline_ms": 1000, "services": {
        "checkout": {"settings": "checkout.env", "steps": [
          {"call": "payment", "timeout": "PAY_MS", "retries": "PAY_RETRIES"}]},
        "payment": {"settings": "payment.env", "own_ms": 20, "steps": [
          {"call": "bank", "timeout": "BANK_MS", "retries": "BANK_RETRIES", "pause": 100,
            "min_retries": 1}]},
        "bank": {}}}
      `,
    times: "service,ms\npayment,450\nbank,400\n",
    settings: [
      ("checkout.env", "PAY_MS=500\nPAY_RETRIES=1\n"),
      ("payment.env", "BANK_MS=400\nBANK_RETRIES=2\n"),
    ],
  }

  stdout = """
    file          key           was  now  why
    checkout.env  PAY_MS        500  920  raised to cover the work of payment
    checkout.env  PAY_RETRIES     1    0  cut 1 retry
    payment.env   BANK_RETRIES    2    1  cut 1 retry

    The worst wait for checkout goes from 1,000 ms to 920 ms. Its deadline is 1,000 ms.
    Changed 2 files.

    """
  expect run_on(given) == Outcome {
    stdout,
    changed: [
      ("checkout.env", "PAY_MS=920\nPAY_RETRIES=0\n"),
      ("payment.env", "BANK_MS=400\nBANK_RETRIES=1\n"),
    ],
  }
}
