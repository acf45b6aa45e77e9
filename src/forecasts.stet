// Forecasts are files in a folder, named for the time they were issued. Only renderers read them.
import cores
import file_details
import io
import system { FileTime }
import tasks
import time { Date, TimeOfDay }
import unix { Metadata }

// One version of one file. A file that's corrected under the same name, or that's still being
// copied, counts as another forecast each time it changes. A newer forecast compares as greater.
pub data Forecast {
  issued: Moment,
  changed: FileTime,  // The system sets this at each write or rename, and no copying tool can.
  modified: FileTime,
  size: Int,
  file_name: Text,
}

pub Forecast is Ordered

// Stands for `changed` where frames were stored without it. Any version that has one is newer.
pub const unknown_time = FileTime.from_seconds(Int.min_value())

// The issue time is the one in the name, and the others are times that a disk could report.
pub spec fn Forecast.is_well_formed(self) -> Bool {
  issue_time(@file_name) == @issued
    and 0 <= @changed.subsecond_nanos < 1_000_000_000
    and 0 <= @modified.subsecond_nanos < 1_000_000_000
}

// Writes a time for use in a file's name, as in 20270106T1200Z.
pub fn stamp(moment: Moment) -> Text {
  "{date_digits(time.date(moment)).zero_pad(8)}T{clock_digits(time.time_of_day(moment)).zero_pad(4)}Z"
}

fn date_digits(date: Date) -> Int { date.year * 10_000 + date.month * 100 + date.day }
fn clock_digits(clock: TimeOfDay) -> Int { clock.hour * 100 + clock.minute }

pub fn parse_stamp(text: Str) -> Moment? {
  claim if result is some(moment) { stamp(moment) == text }

  if text.size != 14 or not text.is_ascii() { return none }
  day = try text[..8].to_int()
  clock = try text[9..13].to_int()
  date = try Date.of(day / 10_000, day / 100 % 100, day % 100)
  moment = date.at(try TimeOfDay.of(clock / 100, clock % 100, 0))
  if stamp(moment) == text { moment } else { none }
}

// A stamp holds a whole minute, in the years 0 to 9999.
pub spec fn fits_stamp(moment: Moment) -> Bool {
  time.min_millis <= moment.ms() <= time.max_millis and moment.micros() % 60_000_000 == 0
}

pub proof fn stamp_reads_back(moment: Moment) {
  require fits_stamp(moment)
  claim parse_stamp(stamp(moment)) == moment

  date = time.date(moment)
  time_of_day = time.time_of_day(moment)
  day = date_digits(date)
  clock = clock_digits(time_of_day)
  prove stamp(moment).is_ascii()
  prove stamp(moment)[..8] == zero_padded(day, 8) and stamp(moment)[9..13] == zero_padded(clock, 4)
  int_reads_back(day, 8)
  int_reads_back(clock, 4)
  prove Date.of(day / 10_000, day / 100 % 100, day % 100) == date
  prove TimeOfDay.of(clock / 100, clock % 100, 0) == time_of_day
}

// In a listing, a byte that isn't UTF-8 appears as a private-use character, which begins with this.
const escape_start: u8 = 0xf4

// A name with a second extension is taken for an index or an unfinished download.
pub fn issue_time(file_name: Str) -> Moment? {
  // The name goes into the playlist's paths, where JSON can only spell UTF-8.
  if file_name.bytes.has(escape_start) { return none }

  (stem, extension) = file_name.cut('.')
  if extension is some(rest) and (rest.contains(".") or rest is "part" | "tmp") { return none }
  parse_stamp(stem)
}

// Returns none if the file isn't a forecast.
pub fn Forecast.of_file(file_name: Str, stat: Metadata) -> Forecast? {
  require 0 <= stat.modified.subsecond_nanos < 1_000_000_000
  require 0 <= stat.changed.subsecond_nanos < 1_000_000_000
  claim if result is some(forecast) {
    forecast.is_well_formed()
      and forecast.file_name == file_name
      and forecast.changed == stat.changed
      and forecast.modified == stat.modified
      and forecast.size == stat.size
  }

  if stat.kind is not :file { return none }
  Forecast {
    issued: try issue_time(file_name),
    changed: stat.changed,
    modified: stat.modified,
    size: stat.size,
    file_name,
  }
}

pub fn Forecast.path(self, folder: Path) -> Path { "{folder}/{@file_name}" }

// Forecasts often arrive on a network mount. If that hangs, an ordinary call on a file would stop
// the whole program, whatever the time limit or signal.
inline fn with_patience<R: Owned>(
  patience: Duration,
  look: concurrent fn() -> R fails io.Error,
) -> R {
  tasks.limit_waits(patience, () => cores.without_blocking(look))
}

// Returns false if the file has been changed or removed since it was listed.
pub fn Forecast.is_unchanged(self, folder: Path, patience: Duration) -> Bool {
  claim before io.Folder.open_to_read(path) { path == folder }
  claim if succeeds and result {
    io.Folder.open_to_read(folder) returned _
      and any file_details.metadata_in(_, name) returned found {
        name == @file_name
          and found is some(stat)
          and stat.changed == @changed
          and stat.modified == @modified
          and stat.size == @size
      }
  }

  metadata = with_patience(patience, () => {
    file_details.metadata_in(io.Folder.open_to_read(folder), @file_name)
  }) catch io.Error { reason: :missing, .. } {
    return false
  }

  metadata is some(stat) and Forecast.of_file(@file_name, stat) == self
}

// The forecasts are oldest first.
pub data Listing { forecasts: List<Forecast> = [], ignored: List<Text> = [] }

// A forecast that's dated after `now` is ignored, or a mistyped year would stay the newest for
// good.
pub fn list(folder: Path, now: Moment, patience: Duration) -> Listing {
  claim if succeeds {
    result.forecasts.is_sorted() and every forecast in result.forecasts {
      forecast.is_well_formed() and forecast.issued <= now
    }
  }

  var listing = Listing {}
  for (name, stat) in with_patience(patience, () => list_metadata(folder)) {
    if Forecast.of_file(name, stat) is some(forecast) and forecast.issued <= now {
      listing.forecasts.push(forecast)
    } else if not name.starts_with(".") {
      listing.ignored.push(name)
    }
  }

  listing.forecasts.sort()
  listing
}

// This does the job of io.list, which leaves out when each file changed.
fn list_metadata(path: Path) -> List<(Text, Metadata)> {
  folder = io.Folder.open_to_read(path)
  folder.list_names().filter_map(name => (name, try file_details.metadata_in(folder, name)))
}

// A file that has changed may still be downloading, until it has stayed the same for this long.
const settling_time = 2s

// `changed_at` is when this version was first seen, if it took the place of another.
data Sighting { forecast: Forecast, changed_at: MonotonicTime? }

// Remembers what each file was like when it was last listed.
pub type Watch { sightings: Map<Text, Sighting> = Map() }

pub fn Watch.new() -> Watch { Watch {} }

// Records that the forecast has just been listed, and returns whether it may be drawn from.
pub fn Watch.see(edit self, forecast: Forecast, now: MonotonicTime) -> Bool {
  edit last =
    @sightings.get_or_insert_by(forecast.file_name, () => Sighting { forecast, changed_at: none })
  if last.forecast != forecast { last = Sighting { forecast, changed_at: now } }
  changed_at = last.changed_at else return true
  now - changed_at >= settling_time
}
