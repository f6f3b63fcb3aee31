// The data folder. Each observation is a JSON file of its own, which is replaced whole.
import error
import file_changes
import io
import json
import ./observations { Observation }

// While one exists, no other daemon can use the folder.
pub type Archive { folder: Path, lock: io.Lock }

pub fn Archive.open(folder: Path) -> Archive {
  io.make_folders("{folder}/observations")
  io.make_folders("{folder}/recordings")
  lock = io.lock("{folder}/daemon.lock", 0s) catch io.Error { reason: :busy, .. } {
    fail error.other("another daemon is using {folder.display()}")
  }

  Archive { folder, lock }
}

// A damaged file is an error, since skipping it would forget an observation.
pub fn Archive.load(self) -> List<Observation> {
  var observations = List<Observation>()
  for name in io.list_names("{@folder}/observations") {
    id = name.strip_suffix(".json")?.to_int() else continue
    saved = io.read("{@folder}/observations/{name}")
    observation = json.decode_saved<Observation>(saved) catch e {
      fail error.other("observations/{name} is damaged: {e}")
    }

    if observation.id != id { fail error.other("observations/{name} has another's id") }
    observations.push(observation)
  }

  observations.sort_by(observation => observation.id)
  observations
}

// The highest id that has a folder of recordings, which may outlast its observation's file.
pub fn Archive.last_recorded_id(self) -> Int {
  io.list_names("{@folder}/recordings").filter_map(name => name.cut('-').0.to_int()).max() else 0
}

// It survives a power cut once this returns.
pub fn Archive.save(self, observation: Observation) {
  claim if succeeds {
    any io.save(_, contents, is_durable) returned _ {
      is_durable and contents == json.encode(observation) + "\n"
    }
  }

  io.save("{@folder}/observations/{observation.id}.json", json.encode(observation) + "\n")
}

// The same for several, which share their waits for the disk. A failure may leave some unsaved.
pub fn Archive.save_all(self, observations: [Observation]) {
  if observations.is_empty() { return }
  if observations is [only] { return @save(only) }

  folder = io.Folder.open_to_edit("{@folder}/observations")
  options = file_changes.SaveOptions { mode: 0o666 }  // Less the umask, as for `save`.
  file_changes.save_many(
    (edit batch) => for observation in observations {
      contents = json.encode(observation) + "\n"
      batch.stage(folder, "{observation.id}.json", options, add => add(contents))
    }
  )
}
