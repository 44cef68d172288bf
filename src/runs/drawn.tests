// Runs on drawn systems, which the model judges.
import server/scenarios { read_file, run_command, write_file }
import ../main { command, with_files }
import ../model { System, Values }

// The file and the key of each row in a report's table, if it has one.
fn reported_keys(output: Str) -> Set<Text> {
  (rows, some(_)) = output.cut_text("\n\n") else return Set()
  Set.of(rows.lines()[1..].map(row => row.words().list()[..2].join(" ")))
}

test "the saved files keep every rule, with pins and shared keys" (seed: u64) with scenarios {
  drawn = System.draw(seed, is_grouped: each(false, true), has_minimums: each(false, true))
  with_files(drawn.files(drawn.values), () => {
    result = run_command(command)
    saved = drawn.read_values(path => read_file(path))
    for (path, text) in drawn.files(saved) { expect read_file(path) == text }

    changed = saved.keys().filter(key => saved[key] != drawn.values[key])
    if not drawn.fits(drawn.tightest(keeps_retries: false)) {
      expect result.exit_code == 1 and changed.is_empty()
      expect result.stdout.contains("can't") or result.stdout.contains("is below")
      return
    }

    expect result.exit_code == 0 and drawn.fits(saved) and drawn.keeps_minimums(saved)
    expect changed.is_empty() == drawn.fits(drawn.values)
    expect reported_keys(result.stdout) == Set.of(changed.map(key => key.describe()))
    for key in changed {
      expect drawn.may_change(key)
      if saved[key] < drawn.values[key] { expect not drawn.has_room_for_more(key, saved) }
      if key.is_count() {
        expect saved[key] < drawn.values[key]
          and not drawn.fits(drawn.tightest(keeps_retries: true))
      }
    }
  })
}

test "the order of the entries changes no value" (seed: u64) with scenarios {
  var drawn = System.draw(seed, is_grouped: true, has_minimums: each(false, true))
  var outcomes = List<(Int, Values)>()
  with_files([], () => {
    // These swaps go through every order of up to three entries.
    for turn in 0..6 {
      drawn.entries.swap(0, (1 + turn % 2) % drawn.entries.size)
      for (path, text) in drawn.files(drawn.values) { write_file(path, text) }
      result = run_command(command)
      outcomes.push((result.exit_code, drawn.read_values(path => read_file(path))))
    }
  })

  expect outcomes[0].0 is 0 | 1
  expect outcomes.all(outcome => outcome == outcomes[0])
}
