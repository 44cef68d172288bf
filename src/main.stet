import cli
import io { Folder }
import system
import ./call_map { CallMap }
import ./floors { read_floors }
import ./problem { Problem, problem }
import ./proposal { CannotFit, propose }
import ./storage { read_all, save_all }

// Rewrites the timeouts and retry counts in services' settings files, so that each caller waits
// long enough for its helpers and every entry meets its deadline.
data Options {
  folder: cli.File,  // the folder that the map's settings files are in
  map: cli.File,     // the map of calls, in JSON
  times: cli.File,   // response times, in CSV with the columns service, ms and perhaps operation
  check: Bool,       // report what would change, but write nothing
}

Options is cli.Cli {
  folder as "FOLDER", map as "--map FILE", times as "--times FILE"
}

table Exit     | code: u8 {
  fits         | 0
  cannot_fit   | 1
  bad_input    | 2
  would_change | 3
  unfinished   | 4
}

claim never uses files except [files.read, Folder.open_to_edit, Folder.lock, save_all]
claim never uses save_all except [run]

fn main() -> u8 {
  options = cli.read<Options>("fit-timeouts", reject_repeats: true) catch e { return cli.report(e) }
  exit = run(options) catch e {
    match e {
      CannotFit(failure) => finish(:cannot_fit, "{failure.explanation}\nNothing was changed.\n")
      Problem(failure) => complain(:bad_input, failure.message)
      io.Error(failure) => complain(:bad_input, failure.unquoted())
    }
  }

  exit.code
}

fn run(options: Options) -> Exit {
  claim if options.check { save_all never called }

  // What's saved is what was proposed, for the texts that it replaces.
  claim before save_all(_, replaced, saved) {
    last propose(_, given, _) returned offered
      and identical(given, replaced)
      and identical(offered.new_texts, saved)
  }

  // The proposal is made from what was read, with the floors at the map's percentile.
  claim before propose(given_map, given_texts, given_floors) {
    last CallMap.parse returned parsed
      and parsed == given_map
      and last read_all returned found
      and identical(found, given_texts)
      and last read_floors(_, percentile) returned measured
      and percentile == given_map.percentile
      and identical(measured, given_floors)
  }

  // It only says that the files fit if they did already, or have been saved.
  claim if succeeds and result == :fits {
    last propose returned offered and (offered.new_texts.is_empty() or save_all returned _)
  }

  map = CallMap.parse(io.read_text(options.map.path())) catch Problem(e) {
    fail problem("{options.map.path()}: {e.message}")
  }

  floors = read_floors(io.read_text(options.times.path()), map.percentile) catch Problem(e) {
    fail problem("{options.times.path()}: {e.message}")
  }

  path = options.folder.path()
  folder = if options.check { Folder.open_to_read(path) } else { Folder.open_to_edit(path) }
  _lock = folder.lock(shared: options.check)
  texts = read_all(folder, map.operations.filter_map(operation => operation.file))
  proposal = propose(map, texts, floors)
  if not options.check {
    save_all(folder, texts, proposal.new_texts) catch e {
      return complain(
        :unfinished,
        "{e.unquoted()}. Some files may not be fitted yet, so run this again",
      )
    }
  }

  count = proposal.new_texts.size.with_noun("file", "files")
  if proposal.new_texts.is_empty() {
    finish(:fits, proposal.report)
  } else if options.check {
    finish(:would_change, "{proposal.report}This would change {count}.\n")
  } else {
    finish(:fits, "{proposal.report}Changed {count}.\n")
  }
}

fn finish(exit: Exit, output: Str) -> Exit {
  io.write_stdout(output) catch e { return complain(:unfinished, "the report was lost: {e}") }
  exit
}

fn complain(exit: Exit, message: Str) -> Exit {
  _ = io.report(exit.code, "fit-timeouts: {system.unquoted_line(message)}")
  exit
}
