// Writes and reads a game's recording, which is JSON, with one line for the game and then one for
// each interval.
import error
import io
import json { Json }
import ./bidding { Event }
import ./game { Game, Interval }
import ./json_syntax
import ./protocol { Instruction }

pub data Header { game: Game }
pub data Round { interval: Interval, events: List<Event>, instructions: List<Instruction> }

pub Header is Json { is_saved = true }
pub Round is Json { is_saved = true }

pub type Recorder { file: io.File, written_bytes: Int = 0 }

// Fails if the file exists, since it may be the only evidence of an earlier game.
pub fn Recorder.create(path: Path, game: Game) -> Recorder {
  var recorder = Recorder { file: io.create_new(path, replacing: none) }
  recorder.write_line(json.encode(Header { game }))
  io.sync_parent(path)
  recorder
}

// The round is on the disk by the time that this returns. It fails if anything else has changed the
// recording's length.
pub fn Recorder.add(edit self, round: Round) { @write_line(json.encode(round)) }

fn Recorder.write_line(edit self, text: Str) {
  line = "{text}\n"
  @check_length()
  @file.add(line)
  @written_bytes += line.size
  @file.sync()
  @check_length()  // A sync can be slow, and the file may have changed meanwhile.
}

fn Recorder.check_length(self) {
  size = @file.size()
  if size != @written_bytes {
    fail error.other("{@file.name}: it has {size} bytes, but the game wrote {@written_bytes}")
  }
}

pub type Reader {
  input: io.Reader,
  pub readonly game: Game,
  pub readonly intervals: Int = 0,     // how many have been read
  pub readonly cut_line: Int? = none,  // the number of a last line that was cut short, and ignored
}

pub type ReadError = unreadable(io.Error) | damaged(Damage)
pub data Damage { line: Int, why: LogLine }

pub Damage is Shown {
  fn text(self) -> LogLine { "line {@line} is damaged: {@why}" }
}

// Reads the game from the recording's first line.
pub fn Reader.open(path: Path) -> Reader {
  claim if succeeds {
    io.Reader.read_until.calls.size == 1
      and result.intervals == 0
      and result.cut_line is none
      and any decode<Header> returned header { result.game == header.game }
  }

  var input = io.reader(path) catch e { fail ReadError.unreadable(e) }
  line = read_line(edit input) else fail damaged(1, "it's missing")
  Reader { input, game: decode<Header>(line.text, 1).game }
}

// Returns the next interval, or none if the recording has no more.
pub fn Reader.next(edit self) -> Round? {
  // The intervals come in order, and none is beyond the game's last.
  claim if succeeds and result is some(round) {
    round.interval == @intervals == old @intervals + 1 and @intervals <= @game.demand_mw.size
  }

  interval = @intervals + 1
  line_number = interval + 1
  is_due = interval <= @game.demand_mw.size
  line = try read_line(edit @input)

  // Nobody was told the result of an interval whose line wasn't finished.
  if is_due and line.is_cut_short() {
    // At a terminal, more can follow the end of the input.
    if read_line(edit @input) is not none {
      fail damaged(line_number, "it's cut short, but isn't the last")
    }

    @cut_line = line_number
    return none
  }

  round = decode<Round>(line.text, line_number)
  if round.interval != interval or not is_due {
    fail damaged(line_number, "interval {round.interval} doesn't belong there")
  }

  @intervals = interval
  round
}

data Line { text: List<u8>, has_line_feed: Bool }

fn Line.is_cut_short(self) -> Bool { not @has_line_feed and json_syntax.has_error(@text) }

fn read_line(edit input: io.Reader) -> Line? {
  start = input.position()
  text = try (input.read_until('\n') catch e { fail ReadError.unreadable(e) })
  has_line_feed = input.position() - start > text.size
  Line { text, has_line_feed }
}

fn decode<T: Json + Owned>(text: [u8], line: Int) -> T {
  json.decode_strict<T>(text) catch e { fail damaged(line, "{e}") }
}

fn damaged(line: Int, take why: LogLine) -> ReadError { :damaged(Damage { line, why }) }
