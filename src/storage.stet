// Reads and saves the settings files, which are all inside one folder.
import file_changes { SaveBatch, SaveOptions }
import io { Folder }
import ./problem { problem }

// Returns each file's text by its path.
pub fn read_all(folder: Folder, paths: [Text]) -> Map<Text, Text> {
  claim if succeeds {
    every path in paths { result.has(path) }
  }

  claim if succeeds {
    every path, text in result {
      any Folder.read_text(_, name, _) returned found { name == path and found == text }
    }
  }

  var texts = Map<Text, Text>(), stats = List<(Text, io.Stat)>()
  for path in Set.of(paths) {
    texts[path] = folder.read_text(path)

    // A file with two names would be fitted twice, and one result would overwrite the other.
    stat = stat_of(folder, path)
    if stats.first_where(((_, other)) => other.is_same_file(stat)) is some((other_path, _)) {
      fail problem("{other_path} and {path} are the same file, so give it one name in the map")
    }

    stats.push((path, stat))
  }

  texts
}

// Each lock is an open file, so only this many are held at once. A SaveBatch holds as many folders.
const folders_per_batch = 50

// Saves `new_texts`, unless someone has edited one of `old_texts` since it was read. The caller has
// locked `folder`.
pub fn save_all(folder: Folder, old_texts: Map<Text, Text>, new_texts: Map<Text, Text>) {
  // Each of the new texts is written to its own path, and nothing else is written.
  claim before stage(_, _, path, text) { new_texts.get(path) == text }
  claim if succeeds {
    every wanted, _ in new_texts { stage(path: wanted) returned _ }
  }

  claim if succeeds { save_batch never failed }
  claim never uses files except [files.read, save_batch, Folder.sync_all]

  for path, text in old_texts { refuse_if_edited(folder, path, text) }
  parents = parents_of(new_texts)
  var done: Size = 0
  while done < parents.size {
    invariant every wanted, _ in new_texts {
      if parents[..done].has(parent_of(wanted)) { stage(path: wanted) returned _ }
    }

    end = min(done + folders_per_batch, parents.size)
    save_batch(folder, parents[done..end], old_texts, new_texts)
    done = end
  }

  // A run that was cut short may have put a file in place, but not synced the folder that it's in.
  folder.sync_all(parents_of(old_texts))
}

// Saves the files that are directly in `parents`. They're written out before they replace the old
// ones, so a full disk doesn't leave the job half done.
fn save_batch(
  folder: Folder,
  parents: [Text],
  old_texts: Map<Text, Text>,
  new_texts: Map<Text, Text>,
) {
  claim before stage(_, _, path, text) { new_texts.get(path) == text }
  claim if succeeds {
    every wanted, _ in new_texts {
      if parents.has(parent_of(wanted)) { stage(path: wanted) returned _ }
    }
  }

  claim if succeeds { file_changes.save_many returned _ }
  claim never uses files except [files.read, Folder.lock, file_changes.save_many, stage]

  // A run on another folder may share these files, and may have saved them while this one waited.
  _locks = lock_subfolders(folder, parents)
  for path, text in old_texts {
    if parents.has(parent_of(path)) { refuse_if_edited(folder, path, text) }
  }

  file_changes.save_many((edit batch) => {
    for path, text in new_texts {
      if parents.has(parent_of(path)) { stage(edit batch, folder, path, text) }
    }
  })
}

// Every run locks shallower folders first, starting with its own, so no two can wait on each other.
// Ties and repeats go by identity, since a disk that ignores case gives a folder several names.
fn lock_subfolders(folder: Folder, paths: [Text]) -> List<io.Lock> {
  wanted = paths.map(path => (path, stat_of(folder, path)))
  ordered = wanted.sorted_by(((path, stat)) => (path.count("/"), stat.device, stat.inode))
  var locks = List<io.Lock>(), held: List<io.Stat> = [stat_of(folder, "")]
  for (path, stat) in ordered {
    if held.any(other => other.is_same_file(stat)) { continue }
    locks.push(folder.subfolder(path).lock())
    held.push(stat)
  }

  locks
}

fn refuse_if_edited(folder: Folder, path: Str, text: Str) {
  if folder.read(path) != text.bytes { fail folder.error(path, :changed) }
}

fn stage(edit batch: SaveBatch, folder: Folder, path: Str, text: Str) {
  claim if succeeds { SaveBatch.stage returned _ }

  folder.with_parent(
    path,
    (parent, name) => batch.stage(parent, name, SaveOptions {}, add => add(text)),
  )
}

fn stat_of(folder: Folder, path: Str) -> io.Stat {
  folder.stat(path) else fail folder.error(path, :missing)
}

fn parents_of(texts: Map<Text, Text>) -> List<Text> {
  claim every path, _ in texts { result.has(parent_of(path)) }

  Set.of(texts.map((path, _) => parent_of(path))).keys()
}

fn parent_of(path: Str) -> Text {
  if path.has('/') { path.cut_last('/').0 } else { "" }
}
