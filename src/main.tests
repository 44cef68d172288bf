// How a test runs the whole command, and the tests of its command line. The tests of whole runs on
// each other topic are in runs/.
import server/scenarios { CommandResult, read_file, run_command, write_file }

// Settings files, each as its path in etc/ and its text.
pub type Settings = List<(Text, Text)>

// All that a run is given.
pub data Inputs { map: Text, times: Text, settings: Settings }

// The same inputs, with one piece of the map's text replaced.
pub fn Inputs.changing(self, was: Str, now: Str) -> Inputs {
  require @map.count(was) == 1

  Inputs { ..self, map: @map.replace(was, now) }
}

// The same inputs, with another deadline for the entry at this position.
pub fn Inputs.with_deadline(self, deadline: Int, entry: Size = 0) -> Inputs {
  field = `"deadline_ms": `
  rest = @map.split_text(field)[entry + 1]
  @changing(field + rest[..rest.bytes.skip(0, digits)], "{field}{deadline}")
}

const digits = ascii_set("0123456789")

// The same inputs, with another text in one of the settings files.
pub fn Inputs.with_file(self, path: Str, text: Str) -> Inputs {
  var changed = copy self
  at = @settings.find_where(file => file.0 == path) else panic("the inputs have this file")
  changed.settings[at].1 = text
  changed
}

pub const command = "etc --map calls.json --times times.csv"

// Plays the scene on a simulated machine that has just these files, each as its path and its text.
pub fn with_files(files: [(Text, Text)], scene: fn()) {
  scenarios.run(main, autostart: false, files: files.map(file => (file.0[..], file.1.bytes)), scene)
}

// The same, with the inputs where `command` looks for them.
pub fn with_inputs(given: Inputs, scene: fn()) {
  var files: List<(Text, Text)> = [("calls.json", given.map), ("times.csv", given.times)]
  for (path, text) in given.settings { files.push(("etc/{path}", text)) }
  with_files(files, scene)
}

// The settings files that are no longer as they were given.
pub fn changed_settings(given: Inputs) -> Settings {
  var changed = List<(Text, Text)>()
  for (path, was) in given.settings {
    now = read_file("etc/{path}") else "missing"
    if now != was { changed.push((path, now)) }
  }

  changed
}

pub data Outcome {
  exit_code: Int = 0,
  stdout: Text = "",
  stderr: Text = "",
  changed: Settings = [],
}

pub fn refusal(message: Str) -> Outcome {
  Outcome { exit_code: 2, stderr: "fit-timeouts: {message}\n" }
}

// Runs `command` on a new machine. If that exits with 0, a second run has to find nothing to do.
pub fn run_on(given: Inputs, flags: Str = "") -> Outcome {
  var outcome = Outcome {}
  with_inputs(given, () => {
    CommandResult { exit_code, stdout, stderr } = run_command("{command} {flags}")
    outcome = Outcome { exit_code, stdout, stderr, changed: changed_settings(given) }
    if exit_code == 0 {
      expect run_command(command).stdout.starts_with("The settings already fit.")
      expect changed_settings(given) == outcome.changed
    }
  })

  outcome
}

pub const shop = Inputs {
  map: `
    {"entry": "shop", "deadline_ms": 500, "services": {
      "shop": {"settings": "shop.env", "steps": [
        {"call": "pay", "timeout": "PAY", "retries": "RETRIES"}]},
      "pay": {"settings": "pay/app.json", "steps": [{"call": "bank", "timeout": "bank.ms"}]},
      "bank": {}}}
    `,
  times: "service,ms\npay,200\npay,120\nbank,80\n",
  settings: [("shop.env", "PAY=5s\nRETRIES=2\n"), ("pay/app.json", `{"bank": {"ms": 9000}}`)],
}

pub const fitted_shop: Settings = [
  ("shop.env", "PAY=250ms\nRETRIES=1\n"),
  ("pay/app.json", `{"bank": {"ms": 250}}`),
]

const report = """
  file          key       was    now  why
  pay/app.json  bank.ms  9000    250  trimmed spare time
  shop.env      PAY        5s  250ms  trimmed spare time
  shop.env      RETRIES     2      1  cut 1 retry

  The worst wait for shop goes from 15,000 ms to 500 ms. Its deadline is 500 ms.

  """

test "the files are fitted, and a second run changes nothing" with scenarios {
  expect run_on(shop) == Outcome { stdout: "{report}Changed 2 files.\n", changed: fitted_shop }
  expect run_on(Inputs { ..shop, settings: fitted_shop }, each("", "--check")) == Outcome {
    stdout: "The settings already fit. The worst wait for shop is 500 ms. Its deadline is 500 ms.\n",
  }
}

test "only the value that the map names changes, whatever is in its key" with scenarios {
  text = "clients:\n  - \{http://pay:80: \{timeout: 5s}, timeout: 5s}  # 5s\n"
  given = Inputs {
    map: `
      {"entry": "checkout", "deadline_ms": 1000, "services": {
        "checkout": {"settings": "checkout.yaml", "steps": [
          {"call": "payment", "timeout": "clients.0.http://pay:80.timeout"}]},
        "payment": {}}}
      `,
    times: "service,ms\npayment,100\n",
    settings: [("checkout.yaml", text)],
  }

  stdout = """
    file           key                              was  now  why
    checkout.yaml  clients.0.http://pay:80.timeout   5s   1s  trimmed spare time

    The worst wait for checkout goes from 5,000 ms to 1,000 ms. Its deadline is 1,000 ms.
    Changed 1 file.

    """
  expect run_on(given)
    == Outcome { stdout, changed: [("checkout.yaml", text.replace("5s},", "1s},"))] }
}

test "--check writes nothing" with scenarios {
  expect run_on(shop, each("--check", "--check --check"))
    == Outcome { exit_code: 3, stdout: "{report}This would change 2 files.\n" }
}

test "a chain that can't fit is explained, and nothing is written" with scenarios {
  stdout = """
    shop can't meet its deadline of 199 ms.
      200 ms  shop, at its tightest
      200 ms    calls pay with a timeout of 200 ms (the measured floor of pay)

    Nothing was changed.

    """
  expect run_on(shop.with_deadline(199)) == Outcome { exit_code: 1, stdout }
}

test "a mistake in any input is reported with its file, and nothing is written" with scenarios {
  expect run_on(Inputs { ..shop, map: "[]" }) == refusal("calls.json: must be an object")
  expect run_on(Inputs { ..shop, times: "service,ms\npay,x\n" })
    == refusal("times.csv: line 2: 'x' isn't a number of milliseconds")
  expect run_on(shop.with_file("shop.env", "PAY=5s\n"))
    == refusal("shop.env: RETRIES isn't set to a value in this file")
}

test "a key that's set twice is refused" with scenarios {
  expect run_on(shop.with_file("shop.env", "PAY=5000\nRETRIES=2\nexport PAY=7000\n")) == refusal(
    "shop.env: PAY is set more than once, or is under a key that is, "
      + "so it's unclear which one counts"
  )
}

test "calls that go round in a circle are refused" with scenarios {
  given = Inputs {
    map: `
      {"entry": "checkout", "deadline_ms": 1000, "services": {
        "checkout": {"settings": "checkout.env", "steps": [{"call": "payment", "timeout": "T"}]},
        "payment": {"steps": [{"call": "checkout", "timeout": 500}]}}}
      `,
    times: "service,ms\npayment,100\ncheckout,100\n",
    settings: [("checkout.env", "T=5000\n")],
  }

  expect run_on(given)
    == refusal("the map's calls go round in a circle: checkout > payment > checkout")
}

test "a repeated --times or --map is refused, and nothing is written" with scenarios {
  (option, value) =
    each(("--times", " more.csv"), ("--times", "=times.csv"), ("--map", " calls.json"))
  given = Inputs { ..shop, times: "service,ms\npay,4000\nbank,80\n" }
  with_inputs(given, () => {
    write_file("more.csv", "service,ms\npay,100\nbank,80\n")
    result = run_command("{command} {option}{value}")
    expect result.exit_code == 2 and result.stdout == ""
    expect result.stderr.contains("{option} was given twice")
    expect changed_settings(given) == []
  })
}

test "a settings file has to be inside the folder" with scenarios {
  (path, message) = each(
    ("gone.env", ": no such file or folder"),
    (
      "../outside.env",
      " (a path in a folder can't have . or .. as a name, an extra slash or a NUL): the path or the operation is invalid",
    ),
  )
  with_inputs(shop.changing("shop.env", path), () => {
    write_file("outside.env", shop.settings[0].1)
    expect run_command(command)
      == CommandResult { exit_code: 2, stderr: "fit-timeouts: etc/{path}{message}\n" }
  })
}
