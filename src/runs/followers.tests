// Runs on files in which one setting may follow another.
import server/scenarios
import ../main { Inputs, Outcome, refusal, run_on, shop }

test "a value that another setting follows stops the run, until it's pinned" with scenarios {
  followed = shop.with_file("shop.env", "PAY=250\nRETRIES=2\nREPORT_RETRIES=$RETRIES\n")
  expect run_on(followed, each("", "--check")) == refusal(
    "shop.env: changing RETRIES from 2 to 1 would change REPORT_RETRIES too, "
      + "so give that a value of its own, or pin RETRIES"
  )

  pinned = shop.changing(`"shop.env",`, `"shop.env", "pinned": ["PAY"],`)
  outcome = run_on(pinned.with_file("shop.env", "PAY=400\nRETRIES=2\nREPORTS=$PAY\n"))
  expect outcome.exit_code == 0
  expect outcome.changed == [
    ("shop.env", "PAY=400\nRETRIES=0\nREPORTS=$PAY\n"),
    ("pay/app.json", `{"bank": {"ms": 400}}`),
  ]
}

// Inputs in which `key`, in the one settings file, has to be trimmed to 1,000 ms.
fn trimming(key: Str, file: Str, text: Str) -> Inputs {
  given = Inputs {
    map: `
      {"entry": "checkout", "deadline_ms": 1000, "services": {
        "checkout": {"settings": "FILE", "steps": [{"call": "bank", "timeout": "KEY"}]},
        "bank": {}}}
      `,
    times: "service,ms\nbank,300\n",
    settings: [(file, text)],
  }

  given.changing("FILE", file).changing("KEY", key)
}

test "a mapping that overrides a merged value is left as it is" with scenarios {
  text = "pay: &d\n  timeout: 5s\nreports:\n  <<: *d\n  timeout: 9s\n"
  stdout = """
    file           key          was  now  why
    checkout.yaml  pay.timeout   5s   1s  trimmed spare time

    The worst wait for checkout goes from 5,000 ms to 1,000 ms. Its deadline is 1,000 ms.
    Changed 1 file.

    """
  expect run_on(trimming("pay.timeout", "checkout.yaml", text))
    == Outcome { stdout, changed: [("checkout.yaml", text.replace("5s", "1s"))] }
}

test "a placeholder with an escape in it stops the run" with scenarios {
  (file, key, text) = each(
    ("a.properties", "pay.timeout", "pay.timeout=5000\nrefund=$\{pay.timeout\\:3000}\n"),
    ("a.properties", "pay.timeout", "pay.timeout=5000\nrefund=$\{pay.\\\n  timeout}\n"),
    ("a.json", "café", `{"caf\u00e9": 5000, "refund": "${caf\u00e9}"}`),
  )
  expect run_on(trimming(key, file, text)) == refusal(
    "{file}: changing {key} from 5000 to 1000 would change refund too, "
      + "so give that a value of its own, or pin {key}"
  )
}

test "a placeholder that goes on to name another key doesn't stop the run" with scenarios {
  text = "pay.timeout=5000\nrefund.timeout=$\{pay.timeout\\\n  .slow\\:3000}\n"
  stdout = """
    file            key           was   now  why
    app.properties  pay.timeout  5000  1000  trimmed spare time

    The worst wait for checkout goes from 5,000 ms to 1,000 ms. Its deadline is 1,000 ms.
    Changed 1 file.

    """
  expect run_on(trimming("pay.timeout", "app.properties", text))
    == Outcome { stdout, changed: [("app.properties", text.replace("5000", "1000"))] }
}

test "a section that inherits a default stops the run, even if it's empty" with scenarios {
  text = "[DEFAULT]\ntimeout = 5000\n\n[refund]\n"
  expect run_on(trimming("DEFAULT.timeout", "checkout.ini", text)) == refusal(
    "checkout.ini: changing DEFAULT.timeout from 5000 to 1000 would change refund.timeout too, "
      + "so give that a value of its own, or pin DEFAULT.timeout"
  )
}
