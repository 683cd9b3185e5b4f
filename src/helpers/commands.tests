// Runs the real main on a simulated machine.
import exec { Script }
import server/scenarios { CommandResult, read_file, read_file_bytes, run_command }
import ../main
import ./game_files { coal_and_gas }

with scenarios

// Runs `scene` on a machine where game.json is `file`, and two agents are installed. Coal answers
// the first forecast too late, and gas garbles its answer to the second.
pub fn with_game(file: Str = coal_and_gas.file(), scene: fn()) {
  files: [(Str, [u8])] = [("game.json", file)]
  scenarios.run(main.main, autostart: false, files: files, () => {
    Exec.register("coal", Script {
      steps: [
        :read_until("forecast 2"),
        :stdout("bid 1 100@20\nbid 2 60@20 40@35.5\n"),
        :read_to_end,
      ],
    })

    Exec.register("gas", Script {
      steps: [
        :read_until("forecast 1"),
        :stdout("bid 1 100@40\n"),
        :read_until("forecast 2"),
        :stdout("oops\n"),
        :read_to_end,
      ],
    })

    scene()
  })
}

// Plays game.json inside `with_game`, and returns its log and its recording, which is r.jsonl.
pub fn play_game() -> (Text, Text) {
  result = run_command("run game.json --record r.jsonl")
  expect result.exit_code == 0
  (result.stdout, read_file("r.jsonl") else panic("there's no recording"))
}

// Returns the log and the recording of the usual game, for a test that needs nothing else of it.
pub fn played_game() -> (Text, Text) {
  var played: (Text, Text) = ("", "")
  with_game(() => played = play_game())
  played
}

// Runs a command on a machine of its own, where r.jsonl is `recorded`. It has to leave that alone.
pub fn run_on(recorded: [u8], command: Str) -> CommandResult {
  var result = CommandResult {}
  scenarios.run(main.main, autostart: false, () => {
    scenarios.write_file("r.jsonl", recorded)
    result = run_command(command)
    expect read_file_bytes("r.jsonl") == recorded
  })

  result
}
