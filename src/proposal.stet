// The whole job as a pure function: from the settings files' text to their new text.
import ./call_map { CallMap }
import ./changes { list_changes, refuse_side_effects, report, rewrite }
import ./explaining { explain }
import ./fitting { fit }
import ./network { Network }
import ./problem { problem }
import ./read_back { reads_back }
import ./settings_file { SettingsFile, format_of }
import ./waits { Amount }

// `new_texts` has only the files that change, by their paths.
pub data Proposal { report: Text, new_texts: Map<Text, Text> }

pub data CannotFit { explanation: Text }

// `texts` has every file that the map names, by its path.
pub fn propose(map: CallMap, texts: Map<Text, Text>, floors: Map<Text, Amount>) -> Proposal {
  claim if succeeds { fit returned some(_) }

  var files = Map<Text, SettingsFile>()
  for path, text in texts { files[path] = parse_file(path, text) }
  network = Network.of(map, files, floors)
  values = fit(network.plan) else fail CannotFit { explanation: explain(network).join("\n") }
  changes = list_changes(network, values)
  refuse_side_effects(files, changes)
  new_texts = rewrite(files, changes)

  var new_files = copy files
  for path, text in new_texts { new_files[path] = parse_file(path, text) }
  if not reads_back(network, values, files, new_files) {
    panic("the edited files don't read back as they should")
  }

  Proposal { report: report(network, values), new_texts }
}

fn parse_file(path: Str, text: Str) -> SettingsFile {
  format = format_of(path) else fail problem(
    "{path}: a settings file's name has to end in .json, .yaml, .toml, .env, .properties or .ini"
  )
  SettingsFile.parse(text, format) catch e { fail problem("{path}: {e}") }
}
