// Runs that a pinned or fixed timeout keeps from fitting.
import server/scenarios
import ../main { Inputs, Outcome, run_on }

const pinned = Inputs {
  map: `
    {"entry": "checkout", "deadline_ms": 1000, "services": {
      "checkout": {"settings": "checkout.env", "pinned": ["PAY"], "steps": [
        {"call": "payment", "timeout": "PAY"}]},
      "payment": {"settings": "payment.env", "steps": [{"call": "bank", "timeout": "BANK"}]},
      "bank": {}}}
    `,
  times: "service,ms\npayment,100\nbank,2000\n",
  settings: [("checkout.env", "PAY=5000\n"), ("payment.env", "BANK=3000\n")],
}

test "a pin that's too long doesn't hide the chain beneath it" with scenarios {
  stdout = """
    checkout can't meet its deadline of 1,000 ms.
      5,000 ms  checkout, at its tightest
      5,000 ms    calls payment with a timeout of 5,000 ms (PAY in checkout.env is pinned)
      2,000 ms      which also has to cover the work of payment
      2,000 ms  payment, at its tightest
      2,000 ms    calls bank with a timeout of 2,000 ms (the measured floor of bank)

    Nothing was changed.

    """
  expect run_on(pinned) == Outcome { exit_code: 1, stdout }
}

test "a fixed timeout that's too long shows its floor, but not work that just fits" with scenarios {
  fixed =
    pinned.changing(`"settings": "checkout.env", "pinned": ["PAY"],`, "").changing(`"PAY"`, "5000")
  stdout = """
    checkout can't meet its deadline of 1,000 ms.
      5,000 ms  checkout, at its tightest
      5,000 ms    calls payment with a timeout of 5,000 ms (fixed in the map)
      1,500 ms      which also has to cover the measured floor of payment

    Nothing was changed.

    """
  expect run_on(Inputs { ..fixed, times: "service,ms\npayment,1500\nbank,1000\n" })
    == Outcome { exit_code: 1, stdout }
}

test "a pin that's too long shows another that's beneath it" with scenarios {
  both = pinned.changing(`"payment.env",`, `"payment.env", "pinned": ["BANK"],`)
  stdout = """
    checkout can't meet its deadline of 1,000 ms.
      5,000 ms  checkout, at its tightest
      5,000 ms    calls payment with a timeout of 5,000 ms (PAY in checkout.env is pinned)
      3,000 ms      which also has to cover the work of payment
      3,000 ms  payment, at its tightest
      3,000 ms    calls bank with a timeout of 3,000 ms (BANK in payment.env is pinned)

    Nothing was changed.

    """
  expect run_on(Inputs { ..both, times: "service,ms\npayment,100\nbank,200\n" })
    == Outcome { exit_code: 1, stdout }
}

test "a pin that's too short has a paragraph for the floor, and one for the work" with scenarios {
  given = Inputs {
    map: `
      {"entry": "checkout", "deadline_ms": 1000, "services": {
        "checkout": {"settings": "checkout.env", "pinned": ["PAY"], "steps": [
          {"call": "payment", "timeout": "PAY"}]},
        "payment": {"own_ms": 80}}}
      `,
    times: "service,ms\npayment,100\n",
    settings: [("checkout.env", "PAY=50\n")],
  }

  stdout = """
    checkout's call to payment has a timeout of 50 ms (PAY in checkout.env is pinned), which is below payment's measured floor of 100 ms.

    checkout's call to payment has a timeout of 50 ms (PAY in checkout.env is pinned), which can't cover payment's work.
      80 ms  payment, at its tightest
      80 ms    its own work

    Nothing was changed.

    """
  expect run_on(given) == Outcome { exit_code: 1, stdout }
}
