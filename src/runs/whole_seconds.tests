// Runs with timeouts that take only whole seconds.
import server/scenarios
import ../main { Inputs, Outcome, run_on }

const checkout = Inputs {
  map: `
    {"entry": "checkout", "deadline_ms": 2500, "services": {
      "checkout": {"settings": "checkout.env", "in_seconds": ["T"], "steps": [
        {"call": "bank", "timeout": "T"}]},
      "bank": {}}}
    `,
  times: "service,ms\nbank,300\n",
  settings: [("checkout.env", "T=5\n")],
}

test "whole seconds are trimmed to whole seconds" with scenarios {
  stdout = """
    file          key  was  now  why
    checkout.env  T      5    2  trimmed spare time

    The worst wait for checkout goes from 5,000 ms to 2,000 ms. Its deadline is 2,500 ms.
    Changed 1 file.

    """
  expect run_on(checkout) == Outcome { stdout, changed: [("checkout.env", "T=2\n")] }
  expect run_on(checkout.with_file("checkout.env", "T=2\n")) == Outcome {
    stdout: "The settings already fit. The worst wait for checkout is 2,000 ms. Its deadline is 2,500 ms.\n",
  }
}

test "only seconds with no point and no unit have to stay whole" with scenarios {
  (was, now) = each(
    ("'5'", "'2'"),
    ("1_0", "2"),
    ("5.0", "2.5"),
    ("5s", "2.5s"),
    ("1m", "2.5s"),
    ("5000ms", "2500ms"),
  )
  expect run_on(checkout.with_file("checkout.env", "T={was}")).changed
    == [("checkout.env", "T={now}")]
}

test "nothing fits where only a fraction of a second would" with scenarios {
  stdout = """
    checkout can't meet its deadline of 900 ms.
      1,000 ms  checkout, at its tightest
      1,000 ms    calls bank with a timeout of 1,000 ms (the measured floor of bank, rounded up to whole seconds)

    Nothing was changed.

    """
  expect run_on(checkout.with_deadline(900)) == Outcome { exit_code: 1, stdout }
}

test "a retry is cut where only a fraction of a second would have kept it" with scenarios {
  retrying = checkout.changing(`"timeout": "T"`, `"timeout": "T", "retries": "R"`)

  // A count is still a count if it's listed in in_seconds.
  given = each(retrying, retrying.changing(`["T"]`, `["T", "R"]`))
  stdout = """
    file          key  was  now  why
    checkout.env  R      2    1  cut 1 retry
    checkout.env  T      5    1  trimmed spare time

    The worst wait for checkout goes from 15,000 ms to 2,000 ms. Its deadline is 2,500 ms.
    Changed 1 file.

    """
  expect run_on(given.with_file("checkout.env", "T=5\nR=2\n"))
    == Outcome { stdout, changed: [("checkout.env", "T=1\nR=1\n")] }
}

test "a caller covers the whole seconds that are written beneath it" with scenarios {
  given = Inputs {
    map: `
      {"entry": "checkout", "deadline_ms": 3000, "services": {
        "checkout": {"settings": "checkout.env", "steps": [
          {"call": "payment", "timeout": "PAY_MS"}]},
        "payment": {"settings": "payment.json", "own_ms": 50, "in_seconds": ["bankSeconds"],
          "steps": [{"call": "bank", "timeout": "bankSeconds"}]},
        "bank": {}}}
      `,
    times: "service,ms\npayment,1300\nbank,1200\n",
    settings: [("checkout.env", "PAY_MS=1500\n"), ("payment.json", `{"bankSeconds": 1}`)],
  }

  stdout = """
    file          key           was   now  why
    checkout.env  PAY_MS       1500  2050  raised to cover the work of payment
    payment.json  bankSeconds     1     2  raised to cover the measured floor of bank

    The worst wait for checkout goes from 1,500 ms to 2,050 ms. Its deadline is 3,000 ms.
    Changed 2 files.

    """
  expect run_on(given) == Outcome {
    stdout,
    changed: [("checkout.env", "PAY_MS=2050\n"), ("payment.json", `{"bankSeconds": 2}`)],
  }
}

test "time that whole seconds can't use stays with the other timeouts" with scenarios {
  given = Inputs {
    map: `
      {"entry": "checkout", "deadline_ms": 1900, "services": {
        "checkout": {"settings": "checkout.env", "in_seconds": ["BANK", "STOCK"], "steps": [
          {"call": "stock", "timeout": "STOCK"},
          {"call": "bank", "timeout": "BANK"}]},
        "bank": {},
        "stock": {}}}
      `,
    times: "service,ms\nbank,300\nstock,300\n",
    settings: [("checkout.env", "BANK=5\nSTOCK=5.0\n")],
  }

  stdout = """
    file          key    was  now  why
    checkout.env  BANK     5    1  trimmed spare time
    checkout.env  STOCK  5.0  0.9  trimmed spare time

    The worst wait for checkout goes from 10,000 ms to 1,900 ms. Its deadline is 1,900 ms.
    Changed 1 file.

    """
  expect run_on(given) == Outcome { stdout, changed: [("checkout.env", "BANK=1\nSTOCK=0.9\n")] }
}
