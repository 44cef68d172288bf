// Runs that overlap, crash or fill the disk.
import random
import server/scenarios {
  CommandResult, check_concurrent, main_host, read_file, run_command, start_command, write_file,
}
import ../main { changed_settings, command, fitted_shop, shop, with_files, with_inputs }

test "two runs at once take turns" with scenarios {
  with_inputs(shop, () => {
    write_file("tighter.json", shop.with_deadline(300).map)
    check_concurrent(command, each("etc --map tighter.json --times times.csv", "{command} --check"))
  })
}

const bank_times = "service,ms\nbank,80\n"

// A map that trims `key` to 1,000 ms in each of the files, which each have a service of their own.
fn map_trimming(key: Str, paths: [Text]) -> Text {
  entries = paths.map(path => "\{'service': '{path}', 'deadline_ms': 1000}").join(",")
  steps = "[\{'call': 'bank', 'timeout': '{key}'}]"
  services = paths.map(path => "'{path}': \{'settings': '{path}', 'steps': {steps}}").join(",")
  "\{'entries': [{entries}], 'services': \{'bank': \{}, {services}}}".replace("'", `"`)
}

test "runs on a folder and on one inside it don't lose each other's saves" with scenarios {
  files: List<(Text, Text)> = [
    ("A.json", map_trimming("A", ["pay/a.env"])),
    ("B.json", map_trimming("B", ["a.env"])),
    ("times.csv", bank_times),
    ("etc/pay/a.env", "A=5000\nB=5000\n"),
  ]
  outer = "etc --map A.json --times times.csv"
  inner = "etc/pay --map B.json --times times.csv"
  (first, second) = each((outer, inner), (inner, outer))
  with_files(files, () => check_concurrent(first, second, busy: ["run this again"]))
}

const nested_folders: List<Text> = ["etc", "etc/pay", "etc/pay/eu", "etc/pay/us"]

test "overlapping runs all end, and each one's changes last if it exits with 0" (seed: u64)
    with scenarios {
  var rng = random.new(seed), runs = List<(Text, List<Text>, Text)>()
  all_files: List<Text> = nested_folders.map(folder => "{folder}/a.env")
  with_files([("times.csv", bank_times)], () => {
    for file in all_files { write_file(file, "A=5000\nB=5000\nC=5000\n") }
    for key in ["A", "B", "C"] {
      folder = nested_folders[rng.below(3)]
      var files = all_files.filter(file => file.starts_with("{folder}/"))
      rng.shuffle(edit files)
      files.truncate(1 + rng.below(4))
      paths: List<Text> = files.map(file => copy file.trim_prefix("{folder}/"))
      write_file("{key}.json", map_trimming(key, paths))
      runs.push((key, files, "{folder} --map {key}.json --times times.csv"))
    }

    exit_codes = simulate(only: [], () => {
      runs.map(started => start_command(started.2)).map(process => process.wait_for_exit(1h))
    })

    expect exit_codes.has(0)
    for at, (key, files, _) in runs {
      if exit_codes[at] == 4 { continue }
      expect exit_codes[at] == 0
      for file in files { expect read_file(file)?.contains("{key}=1000") == true }
    }
  })
}

test "after a crash each file is old or new, and another run finishes the job" with scenarios {
  with_inputs(shop, () => {
    result = simulate(() => run_command(command))
    changed = changed_settings(shop)
    expect changed.all(file => fitted_shop.has(file))
    expect changed == fitted_shop or result.exit_code != 0

    expect run_command(command).exit_code == 0
    expect run_command("{command} --check").exit_code == 0
  })
}

test "a disk with room for only one of the files changes neither" with scenarios {
  with_inputs(shop, () => {
    main_host().edit_disk((edit disk) => { disk.free_bytes = fitted_shop[1].1.size })
    expect run_command(command) == CommandResult {
      exit_code: 4,
      stderr: "fit-timeouts: etc/shop.env: the disk is full. Some files may not be fitted yet, so run this again\n",
    }

    expect changed_settings(shop) == []
  })
}
