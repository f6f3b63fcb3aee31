// The data folder. Each observation is a JSON file of its own, which is replaced whole.
import error
import file_changes
import io
import json
import ./observations { Observation }

// While one exists, no other daemon can use the folder.
pub type Archive {
  folder: Path,
  lock: io.Lock,
  // A series that couldn't be saved, and may still have files.
  abandoned: Ids? = none,
}

// The ids of a series. While its files are written, a marker says that they don't count yet.
data Ids { first: Int, last: Int }

fn Ids.marker(self) -> Text { "{@first}-{@last}.unfinished" }

fn Ids.of_marker(name: Str) -> Ids? {
  (first, last) = (try name.strip_suffix(".unfinished")).cut('-')
  Ids { first: try first.to_int(), last: try (try last).to_int() }
}

fn id_of_file(name: Str) -> Int? { name.strip_suffix(".json")?.to_int() }

pub fn Archive.open(folder: Path) -> Archive {
  io.make_folders("{folder}/observations")
  io.make_folders("{folder}/recordings")
  lock = io.lock("{folder}/daemon.lock", 0s) catch io.Error { reason: :busy, .. } {
    fail error.other("another daemon is using {folder.display()}")
  }

  archive = Archive { folder, lock }
  for name in io.list_names("{folder}/observations") {
    if Ids.of_marker(name) is some(ids) { archive.discard(ids) }
  }

  archive
}

// A damaged file is an error, since skipping it would forget an observation.
pub fn Archive.load(self) -> List<Observation> {
  var observations = List<Observation>()
  for name in io.list_names("{@folder}/observations") {
    id = id_of_file(name) else continue
    saved = io.read("{@folder}/observations/{name}")
    observation = json.decode_saved<Observation>(saved) catch e {
      fail error.other("observations/{name} is damaged: {e}")
    }

    if observation.id != id { fail error.other("observations/{name} has another's id") }
    observations.push(observation)
  }

  observations.sort_by(observation => observation.id)
  observations
}

// The highest id that has a folder of recordings, which may outlast its observation's file.
pub fn Archive.last_recorded_id(self) -> Int {
  io.list_names("{@folder}/recordings").filter_map(name => name.cut('-').0.to_int()).max() else 0
}

// It survives a power cut once this returns.
pub fn Archive.save(self, observation: Observation) {
  claim if succeeds {
    any io.save(_, contents, is_durable) returned _ {
      is_durable and contents == json.encode(observation) + "\n"
    }
  }

  io.save("{@folder}/observations/{observation.id}.json", json.encode(observation) + "\n")
}

// The same for several, which share their waits for the disk. A failure may leave some unsaved.
pub fn Archive.save_all(self, observations: [Observation]) {
  claim if succeeds and observations is [only] {
    any Archive.save(_, saved) returned _ { saved == only }
  }

  claim if succeeds and observations.size > 1 { file_changes.save_many returned _ }

  if observations is [only] { return @save(only) }

  folder = io.Folder.open_to_edit("{@folder}/observations")
  options = file_changes.SaveOptions { mode: 0o666 }  // Less the umask, as for `save`.
  file_changes.save_many(
    (edit batch) => for observation in observations {
      contents = json.encode(observation) + "\n"
      batch.stage(folder, "{observation.id}.json", options, add => add(contents))
    }
  )
}

// Saves new observations, whose ids are consecutive. Whatever fails, the next daemon finds all of
// them or none, and it finds all once this returns.
pub fn Archive.add(edit self, observations: [Observation]) {
  claim if succeeds {
    any Archive.save_all(_, saved) returned _ { saved == observations }
  }

  // These may have its ids.
  @discard_abandoned()
  [first, .., last] = observations else return @save_all(observations)

  ids = Ids { first: first.id, last: last.id }
  {
    @mark(ids)
    @save_all(observations)
    @unmark(ids)
  } catch e {
    // If this fails too, it's tried again before the next request is saved.
    @abandoned = ids
    @discard_abandoned() catch _ {}
    fail e
  }
}

fn Archive.mark(self, ids: Ids) {
  _ = io.open_to_write("{@folder}/observations/{ids.marker()}")
}

fn Archive.unmark(self, ids: Ids) { io.remove("{@folder}/observations/{ids.marker()}") }

fn Archive.discard_abandoned(edit self) {
  @discard(@abandoned else return)
  @abandoned = none
}

// Removes the files of a series that was never accepted.
fn Archive.discard(self, ids: Ids) {
  // The marker stays until the files are gone for good.
  claim before Archive.unmark(_, _) { io.sync returned _ }

  // The marker may be gone, if it was its removal that failed.
  @mark(ids)
  for name in io.list_names("{@folder}/observations") {
    if id_of_file(name) is some(id) and ids.first <= id <= ids.last {
      io.remove("{@folder}/observations/{name}", durable: false)
    }
  }

  _ = file_changes.remove_temps("{@folder}/observations")
  io.sync("{@folder}/observations")
  @unmark(ids)
}
