import ./fitting { fit }
import ./samples { network_of }
import ./settings_file { SettingsFile }

const services = `"shop": {"settings": "all.env", "steps": [`
  + `{"call": "stock", "timeout": "STOCK", "attempts": "STOCK_TRIES"},`
  + `{"call": "pay", "timeout": "PAY"}]},`
  + `"pay": {"settings": "all.env", "own_ms": 30, "steps": [{"call": "bank", "timeout": "BANK"}]},`
  + `"stock": {}, "bank": {}`

const too_slow = "# Stock\nSTOCK=20 # hopeful\nSTOCK_TRIES=9\nPAY=5s\nBANK='50'\nPORT=20"

fn fitted_report(settings: Str, deadline: Int) -> Text {
  network = network_of(services, settings, deadline)
  report(network, fit(network.plan) else panic("the sample can fit"))
}

test "each change is reported with its reason" {
  expect fitted_report(too_slow, 450) == """
    file     key          was    now  why
    all.env  PAY           5s  250ms  trimmed spare time
    all.env  STOCK         20    100  raised to cover the measured floor of stock
    all.env  STOCK_TRIES    9      2  cut 7 retries

    The worst wait for shop goes from 5,180 ms to 450 ms. Its deadline is 450 ms.

    """
  expect fitted_report("STOCK=100\nSTOCK_TRIES=1\nPAY=250\nBANK=400", 1000)
    .contains("PAY  250  430  raised to cover the work of pay\n")
}

test "settings that fit are reported as such" {
  expect fitted_report("STOCK=100\nSTOCK_TRIES=2\nPAY=250\nBANK=60", 1000)
    == "The settings already fit. The worst wait for shop is 450 ms. Its deadline is 1,000 ms.\n"
}

test "a wait that overflows isn't reported as a number" {
  expect fitted_report("STOCK=9223372036854775807\nSTOCK_TRIES=2\nPAY=250\nBANK=60", 1000)
    .contains("goes from longer than can be counted to 1,000 ms")
}

test "only the changed values are rewritten, and only in their own files" {
  network = network_of(services, too_slow, 450)
  changes = list_changes(network, fit(network.plan) else panic("the sample can fit"))
  file = SettingsFile.parse(too_slow, :env)
  expect rewrite(Map.of_pairs([("all.env", file), ("other.env", file)]), changes) == Map.of_pairs([
    ("all.env", "# Stock\nSTOCK=100 # hopeful\nSTOCK_TRIES=2\nPAY=250ms\nBANK='50'\nPORT=20"),
  ])
}
