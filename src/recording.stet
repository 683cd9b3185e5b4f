// A game's recording is JSON, with one line for the game and then one for each interval.
import error
import io
import json { Json }
import ./bidding { Event }
import ./game { Game, Interval }
import ./protocol { Instruction }

pub data Header { game: Game }
pub data Round { interval: Interval, events: List<Event>, instructions: List<Instruction> }

pub Header is Json { is_saved = true }
pub Round is Json { is_saved = true }

pub type Recorder { file: io.File, written_bytes: Int = 0 }

// Fails if the file exists, since it may be the only evidence of an earlier game.
pub fn Recorder.create(path: Path, game: Game) -> Recorder {
  var recorder = Recorder { file: io.create_new(path, replacing: none) }
  recorder.write_line(json.encode(Header { game }))
  io.sync_parent(path)
  recorder
}

// The round is on the disk by the time that this returns. It fails if anything else has changed the
// recording's length.
pub fn Recorder.add(edit self, round: Round) { @write_line(json.encode(round)) }

fn Recorder.write_line(edit self, text: Str) {
  line = "{text}\n"
  @check_length()
  @file.add(line)
  @written_bytes += line.size
  @file.sync()
  @check_length()  // A sync can be slow, and the file may have changed meanwhile.
}

fn Recorder.check_length(self) {
  size = @file.size()
  if size != @written_bytes {
    fail error.other("{@file.name}: it has {size} bytes, but the game wrote {@written_bytes}")
  }
}
