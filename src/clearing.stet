// Clears out the stored frames of old forecasts. It works through an io.Folder, which follows no
// link and can't leave the output folder.
import io
import tasks
import ./forecasts { Forecast }
import ./layout
import ./playlist { Entry, Playlist }
import ./show

type Sweep {
  out: io.Folder,
  airtime: Moment,
  keep: Duration,
  listed: Set<Text>,  // the paths of the final playlist's pictures
}

// Deletes the frames whose forecast is older than `keep` at airtime, and returns how many that was.
// Those that `final` lists stay, since they're about to air. What goes wrong is passed to `report`.
// A signal stops it early.
pub fn clear_old_frames(out: Path, final: Playlist, keep: Duration, report: fn(LogLine)) -> Int {
  // These are its only ways to change the disk, and all of them work below the output folder.
  claim never uses files except [
    files.read,
    io.Folder.open_to_edit,
    io.Folder.sync,
    io.Folder.remove_folder_if_empty,
    Sweep.delete_picture,
  ]

  claim before io.Folder.open_to_edit(opened) { opened == out }

  // A picture goes only if it's a map's, and the forecast that its folder is named for is too old.
  claim before Sweep.delete_picture(_, map_name, forecast, _) {
    show.is_map_name(map_name)
      and forecast.is_well_formed()
      and final.airtime.micros() - forecast.issued.micros() > keep.micros()
  }

  // Nothing that's about to air is deleted.
  claim before io.Folder.remove(_, path, _) { not is_listed(final, path) }

  // The count is of the pictures that were deleted.
  claim result == Sweep.delete_picture.calls.count(call => call.result == true)

  sweep = Sweep.new(out, final, keep) catch e {
    report("can't clear old frames: {e}")
    return 0
  }

  var cleared = 0
  for name in sweep.list_names(layout.frames_folder, report) {
    if show.is_map_name(name) { cleared += sweep.clear_map(name, report) }
  }

  if cleared > 0 { sweep.remove_if_empty(layout.frames_folder, report) }
  cleared
}

spec fn is_listed(final: Playlist, path: Str) -> Bool {
  any entry in final.maps {
    entry.animation is some(animation) and any frame in animation.frames { frame.file == path }
  }
}

spec fn has_all_frames(paths: Set<Text>, entries: [Entry]) -> Bool {
  every entry in entries {
    if entry.animation is some(animation) {
      every frame in animation.frames { paths.has(frame.file) }
    }
  }
}

fn Sweep.new(out: Path, final: Playlist, keep: Duration) -> Sweep {
  listed = listed_paths(out, final)
  Sweep { out: io.Folder.open_to_edit(out), airtime: final.airtime, keep, listed }
}

// The playlist may reach a picture through a link, as when a map is renamed and its folder is
// linked to the old one. So this returns each picture's real path too.
fn listed_paths(out: Path, final: Playlist) -> Set<Text> {
  claim if succeeds { has_all_frames(result, final.maps) }

  real_out = "{io.real_path(out).trim_suffix("/")}/"
  var listed = Set<Text>()
  for entry in final.maps {
    animation = entry.animation else continue
    for frame in animation.frames {
      listed.add(frame.file)
      path = out.inside(frame.file) else panic("a frame's path is relative to the output folder")
      real = io.real_path(path) catch io.Error { reason: :missing, .. } { continue }
      if real.strip_prefix(real_out) is some(relative) { listed.add(relative) }
    }
  }

  listed
}

fn Sweep.is_old(self, forecast: Forecast) -> Bool { @airtime - forecast.issued > @keep }

fn Sweep.clear_map(self, map_name: Str, report: fn(LogLine)) -> Int {
  folder = layout.relative_map_folder(map_name)
  var cleared = 0
  for name in @list_names(folder, report) {
    forecast = layout.parse_folder_name(name) else continue
    if @is_old(forecast) { cleared += @clear_forecast(map_name, forecast, report) }
  }

  if cleared > 0 { @remove_if_empty(folder, report) }
  cleared
}

fn Sweep.clear_forecast(self, map_name: Str, forecast: Forecast, report: fn(LogLine)) -> Int {
  folder = layout.relative_forecast_folder(map_name, forecast)
  var cleared = 0
  for name in @list_names(folder, report) {
    if not tasks.yield_now() { break }
    time = layout.parse_file_name(name) else continue
    is_deleted = @delete_picture(map_name, forecast, time) catch e {
      report("can't clear an old frame: {e}")
      continue
    }

    if is_deleted { cleared += 1 }
  }

  if cleared > 0 {
    as_cleanup(() => @out.sync(folder)) catch e { report("can't sync a folder of old frames: {e}") }
    @remove_if_empty(folder, report)
  }

  cleared
}

// Returns false if the picture is on the air, or if what has its name isn't a plain file.
fn Sweep.delete_picture(self, map_name: Str, forecast: Forecast, time: Moment) -> Bool {
  claim never uses files except [files.read, io.Folder.remove]
  claim before io.Folder.remove(_, removed, _) {
    removed == layout.relative_path(map_name, forecast, time)
      and not @listed.has(removed)
      and last io.Folder.stat(_, removed) returned found
      and found?.kind == :file
  }

  claim io.Folder.remove.calls.size <= 1
  claim (succeeds and result) == io.Folder.remove returned _

  path = layout.relative_path(map_name, forecast, time)
  if @listed.has(path) or @out.stat(path)?.kind != :file { return false }

  @out.remove(path, durable: false)  // Its folder is synced once, after the last picture.
  true
}

// Returns no names for a link or a file that's named like a folder of frames, or after a signal.
fn Sweep.list_names(self, folder: Str, report: fn(LogLine)) -> List<Text> {
  @out.list_names(folder) catch e {
    if e.reason is :missing | :not_folder | :link | :canceled { return [] }
    report("can't look for old frames: {e}")
    []
  }
}

// This works after a signal too, since a later run leaves a folder that it finds empty.
fn Sweep.remove_if_empty(self, folder: Str, report: fn(LogLine)) {
  _ = as_cleanup(() => @out.remove_folder_if_empty(folder)) catch e {
    report("can't remove a folder of old frames: {e}")
  }
}
