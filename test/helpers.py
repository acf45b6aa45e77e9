"""What the Python scripts share."""
import json
import os
from pathlib import Path

# A stand-in for a PNG, with just its two ends.
PICTURE = b"\x89PNG\r\n\x1a\n\0\0\0\0IEND\xaeB`\x82"


def write_show(maps):
    Path("show.json").write_text(json.dumps({"maps": maps}))


def command(out, renderer, *options):
    """Returns a command line for the built program, $PROGRAM."""
    return [os.environ["PROGRAM"], "show.json", "--forecasts", "in", "--out", out,
            "--renderer", renderer, *options]


def read_playlist(out):
    return json.loads(Path(out, "playlist.json").read_text())
