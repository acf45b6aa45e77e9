// Stores finished frames in the output folder, and checks that a stored one is still whole.
// A renderer draws into a scratch file, which is moved there only once it's known to be whole.
import io
import uuid
import ./forecasts { Forecast }
import ./layout
import ./retry { with_second_look }

const png_start: [u8] = [0x89, 'P', 'N', 'G', '\r', '\n', 0x1a, '\n']
const png_end: [u8] = [0, 0, 0, 0, 'I', 'E', 'N', 'D', 0xae, 0x42, 0x60, 0x82]

pub type BadFrame = absent | not_whole

pub BadFrame is Shown {
  fn text(self) -> LogLine {
    match self {
      :absent => "it wrote no picture"
      :not_whole => "its picture isn't a whole PNG"
    }
  }
}

fn scratch_folder(out: Path) -> Path { "{out}/.unfinished-frames" }

// Removes what renderers have left unfinished.
pub fn clear_scratch(out: Path) { io.remove_tree(scratch_folder(out), durable: false) }

// The name is never used twice, so a renderer that has been given up on can't write into another's
// frame, even in a later run.
pub fn new_scratch_file(out: Path) -> Path {
  io.make_folders(scratch_folder(out), durable: false)
  "{scratch_folder(out)}/{uuid.v4(Random.bytes(16))}.png"
}

// Moves a renderer's picture to its place, where it survives a power cut.
pub fn store(out: Path, scratch: Path, map_name: Str, forecast: Forecast, time: Moment) {
  claim before io.rename(from, to, is_durable) {
    from == scratch
      and check_picture(from) returned _
      and to == layout.frame_path(out, map_name, forecast, time)
      and is_durable
  }

  claim if succeeds { io.rename returned _ }

  check_picture(scratch)
  io.make_folders(layout.forecast_folder(out, map_name, forecast))
  io.rename(scratch, layout.frame_path(out, map_name, forecast, time))
}

// Looks only at the two ends, which is enough to catch an error page or a transfer that was cut
// off.
pub fn check_picture(path: Path) {
  stat = io.stat_no_follow(path) else fail BadFrame.absent
  if stat.kind is not :file or stat.size < png_start.size + png_end.size { fail BadFrame.not_whole }

  file = io.open(path)
  start = file.read_exact(0, png_start.size) else fail BadFrame.not_whole
  end = file.read_exact(stat.size - png_end.size, png_end.size) else fail BadFrame.not_whole
  if start != png_start or end != png_end { fail BadFrame.not_whole }
}

// Returns a line for the log, unless the stored picture is whole.
pub fn find_fault(picture: Path) -> LogLine? {
  claim if result is none {
    check_picture(picture) returned _
  } else {
    check_picture(picture) failed _
  }

  with_second_look(() => check_picture(picture)) catch e {
    return match e {
      io.Error(cause) => "can't read a stored frame: {cause}"
      BadFrame(:absent) => "can't read a stored frame: {picture}: it's gone"
      BadFrame(:not_whole) => "can't read a stored frame: {picture}: it isn't a whole PNG"
    }
  }

  none
}

// A link isn't followed, since it could lead to another forecast's pictures.
pub fn list_pictures(folder: Path) -> List<Text> {
  stat = io.stat_no_follow(folder) else fail io.error(folder, :missing)
  if stat.kind is not :folder { fail io.error(folder, :not_folder) }
  io.list_names(folder)
}
