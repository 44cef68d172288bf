// Runs in which it matters how a floor is found among the response times.
import server/scenarios
import ../main { Inputs, Outcome, refusal, run_on, shop }

test "the map's percentile lowers the floors" with scenarios {
  given = shop.with_deadline(120).changing(`"services"`, `"floor_percentile": 50, "services"`)
  outcome = run_on(given)
  expect outcome.exit_code == 0
  expect outcome.changed
    == [("shop.env", "PAY=120ms\nRETRIES=0\n"), ("pay/app.json", `{"bank": {"ms": 120}}`)]
}

test "a percentile is by nearest rank, and is rounded up" with scenarios {
  text = "[payment]\ntimeout = 50 ; hopeful\n\n[refund]\ntimeout = 50\n"
  given = Inputs {
    map: `
      {"entry": "checkout", "deadline_ms": 1000, "floor_percentile": 75, "services": {
        "checkout": {"settings": "checkout.ini", "steps": [
          {"call": "payment", "timeout": "payment.timeout"}]},
        "payment": {}}}
      `,
    times: "service,ms\npayment,4000\npayment,100\npayment,300.2\npayment,200\n",
    settings: [("checkout.ini", text)],
  }

  stdout = """
    file          key              was  now  why
    checkout.ini  payment.timeout   50  301  raised to cover the measured floor of payment

    The worst wait for checkout goes from 50 ms to 301 ms. Its deadline is 1,000 ms.
    Changed 1 file.

    """
  expect run_on(given)
    == Outcome { stdout, changed: [("checkout.ini", text.replace("50 ;", "301 ;"))] }
}

test "a percentile that's written as a fraction is refused" with scenarios {
  slow_shop = Inputs {
    ..shop,
    times: "service,ms\npay,100\npay,4000\npay,4000\npay,4000\nbank,80\n",
  }

  fields = "\"floor_percentile\": {each("0.99", "1")}, \"services\""
  expect run_on(slow_shop.with_deadline(1000).changing(`"services"`, fields), each("", "--check"))
    == refusal("calls.json: floor_percentile: must be above 1, since it's a percentage such as 99")
}

test "each operation has its own floor, and a service without any has one" with scenarios {
  given = Inputs {
    map: `
      {"entry": "checkout", "deadline_ms": 2000, "services": {
        "checkout": {"settings": "checkout.env", "steps": [
          {"call": "stock", "operation": "look", "timeout": "LOOK"},
          {"call": "stock", "operation": "reserve", "timeout": "RESERVE"},
          {"call": "tax", "timeout": "TAX"}]},
        "stock": {"operations": {"look": {}, "reserve": {}}},
        "tax": {}}}
      `,
    times: "service,ms,operation\nstock,40,look\nstock,60,look\nstock,300,\nstock,9000,export\n"
      + "tax,70,\ntax,90,quote\n",
    settings: [("checkout.env", "LOOK=10\nRESERVE=10\nTAX=10\n")],
  }

  stdout = """
    file          key      was  now  why
    checkout.env  LOOK      10   60  raised to cover the measured floor of stock/look
    checkout.env  RESERVE   10  300  raised to cover the measured floor of stock/reserve
    checkout.env  TAX       10   90  raised to cover the measured floor of tax

    The worst wait for checkout goes from 30 ms to 450 ms. Its deadline is 2,000 ms.
    Changed 1 file.

    """
  expect run_on(given)
    == Outcome { stdout, changed: [("checkout.env", "LOOK=60\nRESERVE=300\nTAX=90\n")] }
}
