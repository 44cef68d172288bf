import ./samples { network_of }
import ./settings_file { SettingsFile }

const services = `"pay": {}, "shop": {"settings": "all.env", "pinned": ["TRIES"], "steps": [`
  + `{"call": "pay", "timeout": "PAY", "attempts": "TRIES", "pause": "PAUSE"}]}`

const settings = "PAY=5s\nTRIES=2\nPAUSE=10\nPORT=80\n"

fn files_of(text: Str) -> Files { Map.of_pairs([("all.env", SettingsFile.parse(text, :env))]) }

// Whether the text passes for the settings with PAY trimmed to 495 ms.
fn passes(text: Str) -> Bool {
  network = network_of(services, settings)
  values: List<Amount> = network.plan.current_values().map(value => min(value, 495))
  reads_back(network, values, files_of(settings), files_of(text))
}

test "edited text passes only if it has the fitted values, and nothing else is different" {
  fitted = settings.replace("5s", "495ms")
  expect passes(fitted)

  (right, wrong) = each(
    ("495ms", "5s"),
    ("495ms", "495s"),
    ("495ms", "495x"),
    ("TRIES=2", "TRIES=1"),
    ("PAUSE=10", "PAUSE=11"),
    ("PORT=80", "PORT=81"),
    ("PORT=80", ""),
    ("PORT=80", "PORT=80\nNEW=1"),
  )
  expect not passes(fitted.replace(right, wrong))
}
