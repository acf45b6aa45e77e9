// The tests in this folder run the real main on a simulated machine, and have a file for each
// subject. They share the machine, its shows and the ways to look at its disk, which are here, the
// renderer in renderer.tests, and the generated inputs and slow models in models.tests.
import json
import server/scenarios { read_file, read_file_bytes, run_command, write_file }
import ../playlist { Entry, Playlist }
import ../samples { picture }
import ../main
import ./renderer { render }

// Rain has 9 frames and needs 3. Wind has 7 and needs 4.
pub const two_maps = `
  {"maps": [
    {"name": "rain", "from": "2020-01-06T18:00:00Z", "to": "2020-01-07T02:00:00Z",
      "step_minutes": 60, "min_frames": 3, "slot_ms": 8000},
    {"name": "wind", "from": "2020-01-06T18:00:00Z", "to": "2020-01-06T21:00:00Z",
      "step_minutes": 30, "min_frames": 4, "slot_ms": 5001}
  ]}
  `

// Rain has 3 frames and needs 2.
pub const one_map = `
  {"maps": [
    {"name": "rain", "from": "2020-01-06T18:00:00Z", "to": "2020-01-06T20:00:00Z",
      "step_minutes": 60, "min_frames": 2, "slot_ms": 1000}
  ]}
  `

// Each file holds a word that the renderers copy into every frame that they draw from it.
pub const morning = "20200106T0600Z.grib2"
pub const noon = "20200106T1200Z.grib2"

// Runs the scene on a machine that has two_maps in show.json, and the morning forecast in in/.
pub fn in_studio(scene: fn()) {
  files: [(Str, [u8])] = [("show.json", two_maps), ("in/{morning}", "morning")]
  scenarios.run(main.main, autostart: false, files: files, other_programs: render, scene)
}

pub fn command(options: Str) -> Text { "show.json --forecasts in --out out {options}" }

// Checks the saved playlist against the pictures themselves, and describes each loop by its map,
// its weather and its number of frames.
pub fn on_air() -> Text {
  saved = saved_playlist() else return "no playlist"
  saved.maps.map(entry => check_loop(entry)).join(", ")
}

fn check_loop(entry: Entry) -> Text {
  frames = entry.animation?.frames else return "{entry.name} missing"
  expect frames.sum(frame => frame.display_ms) == entry.slot_ms

  first = read_file_bytes("out/{frames[0].file}") else panic("the first frame isn't there")
  weather = first.split(' ').list()[1].utf8_lossy()
  for place, frame in frames {
    expect read_file_bytes("out/{frame.file}") == picture("{entry.name} {weather} {frame.time}")
    if place > 0 {
      expect frame.time - frames[place - 1].time == frames[1].time - frames[0].time
    }
  }

  "{entry.name} {weather} {frames.size}"
}

pub fn saved_playlist() -> Playlist? {
  json.try_decode<Playlist>(try read_file("out/playlist.json"))
    else panic("the playlist is damaged")
}

// Returns the paths of the pictures that the playlist has for this map.
pub fn stored_frames(map: Size) -> List<Text> {
  saved = saved_playlist() else panic("there's no playlist")
  (saved.maps[map].animation?.frames else []).map(frame => "out/{frame.file}")
}

// Returns the paths of rain's stored pictures, whole or not.
pub fn rain_files() -> List<Text> {
  paths = scenarios.main_host().edit_disk(disk => disk.files.keys())
  paths.filter(path => path.starts_with("out/frames/rain/")).sorted()
}

// Gives rain these key times.
pub fn set_key_times(key_times: Str) {
  write_file("show.json", two_maps.replace("8000", "8000, \"key_times\": [{key_times}]"))
}

pub const landfall =
  `{"time": "2020-01-06T23:00:00Z", "hold_ms": 2000}, {"time": "2020-01-06T21:00:00Z"}`

// Leaves rain with a loop at 19:00, 21:00, 23:00 and 01:00, and with no key times.
pub fn draw_and_remove_key_times() {
  set_key_times(landfall)
  expect run_command(command("--renderer good --in 90s")).exit_code == 0
  set_key_times("")
}
