import file_details
import system { FakeDisk }
import ./problem { Problem }

with Fs, Disk, FileInfo, FileControl = FakeDisk.new()

fn folder_of_two() -> Folder {
  folder = Folder.open_or_create("etc")
  for name in ["a.env", "b.env"] { folder.save(name, "T=1") }
  folder
}

test "nothing is saved if any file was edited since it was read" {
  folder = folder_of_two()
  texts = read_all(folder, ["a.env", "b.env", "a.env"])
  edited = each("a.env", "b.env")
  folder.save(edited, "T=2")
  expect save_all(folder, texts, Map.of_pairs([("a.env", "T=3")])) fails io.Error {
    reason: :changed,
    ..,
  }

  expect folder.read_text("a.env") != "T=3"
}

test "a file with two names is refused" {
  folder = folder_of_two()
  file_details.make_hard_link("etc/a.env", "etc/c.env")
  expect read_all(folder, ["a.env", "b.env", "c.env"]) fails Problem {
    message: "a.env and c.env are the same file, so give it one name in the map",
  }
}
