// Forecasts are files in a folder, named for the time they were issued. Only renderers read them.
import io
import system { FileTime }
import time
import zone

// One version of one file. A file that's corrected under the same name, or that's still being
// copied, counts as another forecast each time it changes. A newer forecast compares as greater.
pub data Forecast { issued: Moment, modified: FileTime, size: Int, file_name: Text }

pub Forecast is Ordered

// Writes a time for use in a file's name, as in 20270106T1200Z.
pub fn stamp(moment: Moment) -> Text { zone.format("%Y%m%dT%H%MZ", moment) }

pub fn parse_stamp(text: Str) -> Moment? {
  if text.size != 14 or not text.is_ascii() { return none }
  moment = try time.parse("{text[..4]}-{text[4..6]}-{text[6..11]}:{text[11..13]}:00Z")
  if stamp(moment) == text { moment } else { none }
}

// A name with a second extension is taken for an index or an unfinished download.
pub fn issue_time(file_name: Str) -> Moment? {
  (stem, extension) = file_name.cut('.')
  if extension is some(rest) and (rest.contains(".") or rest is "part" | "tmp") { return none }
  parse_stamp(stem)
}

// Returns none if the file isn't a forecast.
pub fn Forecast.of_file(file_name: Str, stat: io.Stat) -> Forecast? {
  if stat.kind is not :file { return none }
  Forecast {
    issued: try issue_time(file_name),
    modified: stat.modified,
    size: stat.size,
    file_name,
  }
}

pub fn Forecast.path(self, folder: Path) -> Path { "{folder}/{@file_name}" }

// Returns false if the file has been changed or removed since it was listed.
pub fn Forecast.is_unchanged(self, folder: Path) -> Bool {
  stat = io.stat_no_follow(@path(folder)) else return false
  Forecast.of_file(@file_name, stat) == self
}

// The forecasts are oldest first.
pub data Listing { forecasts: List<Forecast> = [], ignored: List<Text> = [] }

// A forecast that's dated after `now` is ignored, or a mistyped year would stay the newest for
// good.
pub fn list(folder: Path, now: Moment) -> Listing {
  var listing = Listing {}
  for entry in io.list(folder) {
    if Forecast.of_file(entry.name, entry.stat) is some(forecast) and forecast.issued <= now {
      listing.forecasts.push(forecast)
    } else if not entry.name.starts_with(".") {
      listing.ignored.push(entry.name)
    }
  }

  listing.forecasts.sort()
  listing
}
