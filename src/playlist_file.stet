// Saves the playlist in the output folder, and reads the last run's back.
import io
import json
import ./playlist { Playlist }
import ./retry { with_second_look }

fn path_in(out: Path) -> Path { "{out}/playlist.json" }

pub fn save(out: Path, contents: Playlist) {
  claim before io.save(_, text, is_durable) { text == contents.json_text() and is_durable }
  claim if succeeds { io.save returned _ }

  io.save(path_in(out), contents.json_text())
}

// Returns the last run's playlist. If that can't be read, it adds a line to `problems`.
pub fn recover(out: Path, edit problems: List<LogLine>) -> Playlist? {
  // Nothing that's wrong with it stops a run.
  claim succeeds

  with_second_look(() => read(out)) catch e {
    problems.push("can't read the last playlist: {e}")
    none
  }
}

fn read(out: Path) -> Playlist? {
  path = path_in(out)
  stat = try io.stat(path)

  // Reading a pipe could wait until after airtime.
  if stat.kind is not :file { fail io.error(path, :not_file) }
  json.decode<Playlist>(io.read(path))
}
