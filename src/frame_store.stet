// Finished frames are kept in the output folder, as frames/MAP/FORECAST/TIME.png.
import ./forecasts { Forecast }

// The name has all that tells one forecast from another, so no two share a folder.
fn folder_name(forecast: Forecast) -> Text {
  "{forecast.file_name}@{forecast.modified}@{forecast.size}"
}

fn file_name(time: Moment) -> Text { "{forecasts.stamp(time)}.png" }

// Returns where a frame is, relative to the output folder.
pub fn relative_path(map_name: Str, forecast: Forecast, time: Moment) -> Text {
  "frames/{map_name}/{folder_name(forecast)}/{file_name(time)}"
}
