// A game's recording is JSON, with one line for the game and then one for each interval.
import io
import json { Json }
import ./bidding { Event }
import ./game { Game, Interval }
import ./protocol { Instruction }

pub data Header { game: Game }
pub data Round { interval: Interval, events: List<Event>, instructions: List<Instruction> }

pub Header is Json { is_saved = true }
pub Round is Json { is_saved = true }

pub type Recorder { file: io.File }

// Fails if the file exists, since it may be the only evidence of an earlier game.
pub fn Recorder.create(path: Path, game: Game) -> Recorder {
  recorder = Recorder { file: io.create_new(path, replacing: none) }
  recorder.write_line(json.encode(Header { game }))
  io.sync_parent(path)
  recorder
}

// The round is on the disk by the time that this returns.
pub fn Recorder.add(self, round: Round) { @write_line(json.encode(round)) }

fn Recorder.write_line(self, line: Str) {
  @file.add("{line}\n")
  @file.sync()
}
