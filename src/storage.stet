// Reads and saves the settings files, which are all inside one folder.
import file_changes { SaveBatch, SaveOptions }
import io { Folder }
import ./problem { problem }

// Returns each file's text by its path.
pub fn read_all(folder: Folder, paths: [Text]) -> Map<Text, Text> {
  claim if succeeds {
    every path in paths { result.has(path) }
  }

  claim if succeeds {
    every path, text in result {
      any Folder.read_text(_, name, _) returned found { name == path and found == text }
    }
  }

  var texts = Map<Text, Text>(), stats = List<(Text, io.Stat)>()
  for path in Set.of(paths) {
    texts[path] = folder.read_text(path)

    // A file with two names would be fitted twice, and one result would overwrite the other.
    stat = folder.stat(path) else fail folder.error(path, :missing)
    if stats.first_where(((_, other)) => other.is_same_file(stat)) is some((other_path, _)) {
      fail problem("{other_path} and {path} are the same file, so give it one name in the map")
    }

    stats.push((path, stat))
  }

  texts
}

// Saves `new_texts`, unless someone has edited one of `old_texts` since it was read. New files are
// written out before they replace the old ones, so a full disk doesn't leave the job half done.
pub fn save_all(folder: Folder, old_texts: Map<Text, Text>, new_texts: Map<Text, Text>) {
  // Each of the new texts is written to its own path, and nothing else is written.
  claim before stage(_, _, path, text) { new_texts.get(path) == text }
  claim if succeeds {
    every wanted, _ in new_texts { stage(path: wanted) returned _ }
  }

  claim if succeeds { file_changes.save_many returned _ }
  claim never uses files except [files.read, file_changes.save_many, stage, Folder.sync_all]

  for path, text in old_texts {
    if folder.read(path) != text.bytes { fail folder.error(path, :changed) }
  }

  file_changes.save_many((edit batch) => {
    for path, text in new_texts { stage(edit batch, folder, path, text) }
  })

  // A run that was cut short may have put a file in place, but not synced the folder that it's in.
  folder.sync_all(Set.of(old_texts.map((path, _) => parent_of(path))).keys())
}

fn stage(edit batch: SaveBatch, folder: Folder, path: Str, text: Str) {
  claim if succeeds { SaveBatch.stage returned _ }

  folder.with_parent(
    path,
    (parent, name) => batch.stage(parent, name, SaveOptions {}, add => add(text)),
  )
}

fn parent_of(path: Str) -> Text {
  if path.has('/') { path.cut_last('/').0 } else { "" }
}
