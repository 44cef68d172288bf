// The whole job as a pure function: from the settings files' text to their new text.
import ./agreement {
  changed_place_may_change, fits_agree, fitting_files_have_values, pauses_are_clear, retries_agree,
  rewriting_is_safe,
}
import ./call_map { CallMap }
import ./changes { list_changes, refuse_side_effects, report, rewrite }
import ./explaining { explain }
import ./fitting { fit }
import ./floors { Floors }
import ./network { Network }
import ./problem { problem }
import ./read_back { reads_back }
import ./rules {
  files_fit, has_clear_pauses, has_no_more_retries, has_same_retries, is_safe_edit,
  keeps_seconds_whole, keeps_the_rest, loses_no_needed_retry, may_change,
}
import ./settings_file { Files, SettingsFile, format_of }

// `new_texts` has only the files that change, by their paths.
pub data Proposal { report: Text, new_texts: Map<Text, Text> }

pub data CannotFit { explanation: Text }

// `texts` has every file that the map names, by its path.
pub fn propose(map: CallMap, texts: Map<Text, Text>, floors: Floors) -> Proposal {
  claim if succeeds { fit returned some(_) }

  // The files fit once the new texts are in place. No retry is added, none that a minimum asks for
  // is lost, whole seconds aren't given a fraction, and no other value changes.
  claim if succeeds {
    parse_all(texts, Map()) returns before
      and parse_all(result.new_texts, before) returns after
      and files_fit(map, after, floors)
      and has_no_more_retries(map.operations, after, before)
      and loses_no_needed_retry(map.operations, before, after)
      and keeps_seconds_whole(map.operations, before, after)
      and keeps_the_rest(map.operations, before, after)
  }

  // No other byte changes either.
  claim if succeeds and parse_all(texts, Map()) returns before {
    every path, text in result.new_texts { is_safe_edit(map.operations, before, path, text) }
  }

  // It doesn't say whether the files can fit if a client could read their pauses in another way.
  claim if (succeeds or fails CannotFit) and parse_all(texts, Map()) returns before {
    has_clear_pauses(map.operations, before)
  }

  // Files that already fit don't change.
  claim if succeeds and parse_all(texts, Map()) returns before and files_fit(map, before, floors) {
    result.new_texts.is_empty()
  }

  // If some allowed edit would fit, it doesn't give up. If that one cuts no retry, nor does this.
  claim every other: Files {
    if parse_all(texts, Map()) returns before
        and keeps_the_rest(map.operations, before, other)
        and keeps_seconds_whole(map.operations, before, other)
        and loses_no_needed_retry(map.operations, before, other)
        and files_fit(map, other, floors) {
      not (fails CannotFit)
        and if succeeds and has_same_retries(map.operations, before, other) {
          parse_all(result.new_texts, before) returns after
            and has_same_retries(map.operations, before, after)
        }
    }
  }

  files = parse_all(texts, Map())
  network = Network.of(map, files, floors)
  proof pauses_are_clear(network, map, files)
  proof fitting_files_have_values(network, map, files)
  values = fit(network.plan) else fail CannotFit { explanation: explain(network).join("\n") }
  changes = list_changes(network, values)
  refuse_side_effects(files, changes)
  new_texts = rewrite(files, changes)
  prove if files_fit(map, files, floors) { values == network.plan.current_values() }
  prove if files_fit(map, files, floors) { changes.is_empty() }

  // Values that fit differ only where a change is allowed, so each new text is a safe edit.
  prove every change in changes { may_change(map.operations, change.place) } by {
    // A fit keeps every pin, and no setting of the plan is a pause.
    changed_place_may_change(network, map, files, values, change.place)
  }

  prove every path, text in new_texts { is_safe_edit(map.operations, files, path, text) } by {
    // Each edit is one of those changes, and nothing follows any of them.
    rewriting_is_safe(map, files, path, text, changes)
  }

  new_files = parse_all(new_texts, files)
  if not reads_back(network, values, files, new_files) {
    panic("the edited files don't read back as they should")
  }

  proof fits_agree(network, map, files, new_files, values)
  proof retries_agree(network, map, files, new_files, values)
  Proposal { report: report(network, values), new_texts }
}

// Returns `others`, with each of these texts as the file at its path.
fn parse_all(texts: Map<Text, Text>, others: Files) -> Files {
  claim if succeeds {
    every path: Text {
      if texts.get(path) is some(text) {
        result.get(path)?.text == text
      } else {
        identical(result.get(path), others.get(path))
      }
    }
  }

  var files = copy others
  for path, text in texts { files[path] = parse_file(path, text) }
  files
}

fn parse_file(path: Str, text: Str) -> SettingsFile {
  format = format_of(path) else fail problem(
    "{path}: a settings file's name has to end in .json, .yaml, .toml, .env, .properties or .ini"
  )
  SettingsFile.parse(text, format) catch e { fail problem("{path}: {e}") }
}
