import ./naming { Name }
import ./problem { Problem }
import ./settings_file { SettingsFile }

const shop = Operation {
  name: Name { service: "shop" },
  file: "shop.env",
  own_time: 0,
  pinned: ["TRIES"],
  in_seconds: ["WAIT"],
  steps: [],
}

fn files() -> Map<Text, SettingsFile> {
  Map.of_pairs([("shop.env", SettingsFile.parse("WAIT=2\nTRIES=3\nOFF=0\nSOON=soon\n", :env))])
}

test "a number is read in its own unit, and spelled in it again" {
  all_files = files()
  var places = Places([shop], all_files)
  wait = places.read(shop, "WAIT", :timeout)
  expect (wait.amount, wait.is_pinned, wait.spell(3000)) == (2000, false, "3")
  tries = places.read(shop, "TRIES", :attempts)
  expect (tries.amount, tries.is_pinned, tries.spell(0)) == (2, true, "1")
  places.refuse_unused_keys()
}

test "a pin holds for every service that shares the file" {
  all_files = files()
  other = Operation { ..shop, name: Name { service: "other" }, pinned: [] }
  var places = Places([other, shop], all_files)
  expect places.read(other, "TRIES", :retries).is_pinned
}

fn refusal(operation: Operation, uses: [(Str, Role)]) -> Text {
  {
    all_files = files()
    var places = Places([operation], all_files)
    for (key, role) in uses { _ = places.read(operation, key, role) }
    places.refuse_unused_keys()
  } catch Problem { message } {
    return message
  }

  "accepted"
}

test "a number that can't be trusted is refused" {
  expect refusal(shop, [("GONE", :timeout)]) == "shop.env: GONE isn't set to a value in this file"
  expect refusal(shop, [("SOON", :retries)]) == "shop.env: SOON is 'soon', which isn't a count"
  expect refusal(shop, [("SOON", :pause)]).contains("isn't a whole number of milliseconds")
  expect refusal(shop, [("OFF", :timeout)]).contains("no timeout at all")
  expect refusal(shop, [("OFF", :attempts)]).contains("at least one attempt")
}

test "a mistake in the map's keys is refused" {
  expect refusal(shop, [("WAIT", :timeout), ("WAIT", :pause)])
    == "the map uses WAIT in shop.env as both a timeout and a pause"
  expect refusal(shop, [("WAIT", :timeout)])
    == "the map lists TRIES in shop.env, but no call uses that key"
  expect refusal(shop, [("TRIES", :retries)])
    == "the map lists WAIT in shop.env, but no call uses that key"
  expect refusal(Operation { ..shop, file: none }, [])
    == "the map names the key TRIES, but gives shop no settings file"
}
