// Where finished frames go in the output folder, which is frames/MAP/FORECAST/TIME.png, and how
// those names are read back.
import system { FileTime }
import ./forecasts { Forecast }

pub const frames_folder = "frames"

// The playlist and clearing name these places by text that's relative to the output folder.
pub fn relative_map_folder(map_name: Str) -> Text { "{frames_folder}/{map_name}" }

pub fn relative_forecast_folder(map_name: Str, forecast: Forecast) -> Text {
  "{relative_map_folder(map_name)}/{folder_name(forecast)}"
}

pub fn relative_path(map_name: Str, forecast: Forecast, time: Moment) -> Text {
  "{relative_forecast_folder(map_name, forecast)}/{file_name(time)}"
}

// These are the same places as Paths. They aren't made from the text above, since a Path that's
// made a name at a time is stricter about where a link may lead, and `stet check` can trace it.
pub fn map_folder(out: Path, map_name: Str) -> Path { "{out}/frames/{map_name}" }

pub fn forecast_folder(out: Path, map_name: Str, forecast: Forecast) -> Path {
  "{map_folder(out, map_name)}/{folder_name(forecast)}"
}

pub fn frame_path(out: Path, map_name: Str, forecast: Forecast, time: Moment) -> Path {
  "{forecast_folder(out, map_name, forecast)}/{file_name(time)}"
}

// The name has all that tells one forecast from another, so no two share a folder.
pub fn folder_name(forecast: Forecast) -> Text {
  name = "{forecast.file_name}@{forecast.modified}@{forecast.size}"
  if forecast.changed == forecasts.unknown_time { name } else { "{name}_{forecast.changed}" }
}

pub fn parse_folder_name(name: Str) -> Forecast? {
  claim if result is some(forecast) { forecast.is_well_formed() and folder_name(forecast) == name }

  (rest, some(ending)) = name.cut_last('@') else return none
  (size, changed) = ending.cut('_')
  (source, some(modified)) = rest.cut_last('@') else return none
  forecast = Forecast {
    issued: try forecasts.issue_time(source),
    changed: if changed is some(text) { try parse_file_time(text) } else { forecasts.unknown_time },
    modified: try parse_file_time(modified),
    size: try size.to_int(),
    file_name: source,
  }

  if folder_name(forecast) == name { forecast } else { none }
}

// This does the job of FileTime.read, which doesn't claim to accept all that a FileTime prints.
fn parse_file_time(text: Str) -> FileTime? {
  nanos = i128.parse(text) catch _ { return none }
  seconds = try Int.of(nanos.floor_div(1_000_000_000))
  FileTime.from_seconds(seconds, Int(nanos.floor_mod(1_000_000_000)))
}

// A restart reads each folder back as the forecast that it was named for.
pub proof fn folder_name_reads_back(forecast: Forecast) {
  require forecast.is_well_formed()
  claim parse_folder_name(folder_name(forecast)) == forecast
  claim if folder_name(forecast) returns name { parse_folder_name(name) returns _ }

  file_time_reads_back(forecast.modified)
  file_time_reads_back(forecast.changed)
}

// No two forecasts share a folder.
pub proof fn folders_differ(one: Forecast, other: Forecast) {
  require one.is_well_formed(), other.is_well_formed(), one != other
  claim folder_name(one) != folder_name(other)

  folder_name_reads_back(one)
  folder_name_reads_back(other)
}

proof fn file_time_reads_back(time: FileTime) {
  require 0 <= time.subsecond_nanos < 1_000_000_000
  claim parse_file_time(time.text()) == time
  claim not time.text().has('@')
}

fn file_name(time: Moment) -> Text { "{forecasts.stamp(time)}.png" }

pub fn parse_file_name(name: Str) -> Moment? {
  forecasts.parse_stamp(try name.strip_suffix(".png"))
}

// A restart reads each picture's name back as the time that it shows, so no two times share a name.
pub proof fn file_name_reads_back(time: Moment) {
  require forecasts.fits_stamp(time)
  claim parse_file_name(file_name(time)) == time

  forecasts.stamp_reads_back(time)
}

// Returns the forecast whose frame of this map and time has this relative path.
pub fn forecast_of(path: Str, map_name: Str, time: Moment) -> Forecast? {
  below_map = try path.strip_prefix("{relative_map_folder(map_name)}/")
  parse_folder_name(try below_map.strip_suffix("/{file_name(time)}"))
}

// A restart reads each path in the playlist back as the forecast that it was made for.
pub proof fn relative_path_reads_back(map_name: Str, forecast: Forecast, time: Moment) {
  require forecast.is_well_formed()
  claim forecast_of(relative_path(map_name, forecast, time), map_name, time) == forecast
  claim if relative_path(map_name, forecast, time) returns path {
    forecast_of(path, map_name, time) returns _
  }

  folder_name_reads_back(forecast)
}
