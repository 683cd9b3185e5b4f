// Tests what a game records, and how it stops if it can't. Reading a spoiled recording is tested in
// src/cut_or_damaged_recording.tests.
import exec { Script }
import tasks
import server/scenarios {
  CommandResult, main_host, read_file, run_command, start_command, write_file,
}
import ./helpers/commands { play_game, with_game }
import ./helpers/game_files {
  TestGame, coal_alone, coal_and_gas, coal_and_gas_with_costs, seven_and_three,
}

with scenarios

test "the recording's first line has the game file's fields, and no others" {
  with_adder = TestGame { ..coal_and_gas, scarcity_adder: "25.50" }
  file = each(coal_and_gas_with_costs, coal_and_gas, with_adder).file(:compact)
  with_game(file, () => {
    (_, recorded) = play_game()
    expect recorded.lines()[0] == "\{\"game\":{file}}"
  })
}

test "the recording has what each agent wrote and was told" {
  with_game(() => {
    expect run_command("run game.json --record r.jsonl").exit_code == 0
    lines = (read_file("r.jsonl") else panic("there's no recording")).lines()
    expect lines.size == 3
    expect json.decode<Header>(lines[0]).game == game.parse(coal_and_gas.file())

    second = json.decode<Round>(lines[2])
    expect second.events.map(event => (event.unit, event.action)).sorted_by(pair => pair.0)
      == [(1, :wrote("bid 1 100@20")), (1, :wrote("bid 2 60@20 40@35.5")), (2, :wrote("oops"))]
    expect second.instructions.map(instruction => instruction.mw) == [100, 0]
  })
}

test "a file is never overwritten by a recording" {
  with_game(() => {
    result = run_command("run game.json --record game.json")
    expect result.exit_code == 2 and result.stderr.contains("exists")
    expect read_file("game.json") == coal_and_gas.file()
    expect Exec.calls.is_empty()
  })
}

test "an earlier recording is left as it was" {
  with_game(seven_and_three.file() + "\n", () => {
    write_file("r.jsonl", "last week's game\n")
    result = run_command("run game.json --record r.jsonl")
    expect result.exit_code == 2 and result.stdout == "" and result.stderr.contains("r.jsonl")
    expect read_file("r.jsonl") == "last week's game\n" and Exec.calls.is_empty()
  })
}

test "the game stops at an interval that can't be recorded, and doesn't instruct it" {
  with_game(() => {
    live = start_command("run game.json --record r.jsonl")
    _ = tasks.sleep(750ms)
    main_host().edit_disk(disk => disk.syncs_before_failure = 0)
    expect live.wait_for_exit(5s) == 1
    expect live.stderr().contains("r.jsonl")
    expect live.stdout().contains("cleared interval=1 ")
      and not live.stdout().contains("interval=2")
    expect Exec.stdin_of(0).ends_with("dispatch 1 0 40.00 silent\nforecast 2 120\n")
  })
}

// Changes the recording in place, as another program could while the game has it open.
fn edit_recording(change: fn(edit List<u8>)) {
  main_host().edit_disk(disk => {
    edit contents = disk.files.get("r.jsonl") else panic("there's no recording")
    change(edit contents)
  })
}

test "the game stops if its recording is emptied, or gains a blank line" {
  with_game(coal_alone.file(), () => {
    Exec.register("coal", Script { steps: [:read_to_end] })
    (is_emptied, logged_lines) = each((true, 3), (false, 6))

    live = start_command("run game.json --record r.jsonl")
    _ = tasks.sleep(if is_emptied { 1500ms } else { 2500ms })
    edit_recording(contents => if is_emptied { contents.clear() } else { contents.push('\n') })
    expect live.wait_for_exit(5s) == 1
    expect live.stderr().contains("r.jsonl")
    expect live.stdout().lines()
      == [
        `warn: trip interval=1 unit=1 reason=silent detail="no bid within 1000 ms"`,
        "info: dispatch interval=1 unit=1 mw=0",
        "warn: cleared interval=1 demand_mw=40 shortfall_mw=40 price=none spare_mw=0 largest_unit_mw=0 reserve=short",
        `warn: trip interval=2 unit=1 reason=silent detail="no bid within 1000 ms"`,
        "info: dispatch interval=2 unit=1 mw=0",
        "warn: cleared interval=2 demand_mw=45 shortfall_mw=45 price=none spare_mw=0 largest_unit_mw=0 reserve=short",
      ][..logged_lines]
  })
}

// Each sync takes 200 ms in the test below, so its last instruction goes out before 4 s.
type MsInGame = Int where 0 <= it <= 4000
type Resize = Int where -700 <= it <= 700 and it != 0

test "once a recording's length is changed, no further interval is logged or instructed" (
  after_ms: MsInGame,
  resize: Resize,
  padding: u8,
) {
  with_game(coal_alone.file(), () => {
    Exec.register("coal", Script { steps: [:read_to_end] })
    scenarios.set_disk_fault(:slow(200ms), optional: true)

    live = start_command("run game.json --record r.jsonl")
    scenarios.wait_for(1s, () => not Exec.calls.is_empty())
    _ = tasks.sleep(Duration.from_ms(after_ms))
    logged = live.stdout()
    edit_recording(contents => {
      size = max(contents.size + resize, 0)
      if resize < 0 { contents.truncate(size) } else { contents.grow_to(size, padding) }
    })

    // An interval that has been logged was recorded in time, so its instruction may still go out.
    cleared = logged.count(" cleared ")
    is_over = cleared == 3
    expect live.wait_for_exit(10s) == (if is_over { 0 } else { 1 })
    expect is_over or live.stderr().contains("r.jsonl")
    expect live.stdout() == logged and Exec.stdin_of(0).count("dispatch") == cleared
  })
}

test "whatever fails, a replay has all that was logged and all that an agent was told" {
  with_game(() => {
    live = simulate(() => run_command("run game.json --record r.jsonl"))
    replayed = run_command("replay r.jsonl")
    expect replayed.stdout.starts_with(live.stdout)
    expect not replayed.stderr.contains("differ")
    if live.exit_code == 0 { expect replayed == CommandResult { stdout: live.stdout } }

    for child in 0..Exec.calls.size {
      for line in Exec.stdin_of(child).lines() {
        ["dispatch", interval, ..] = line.words().list() else continue
        expect replayed.stdout.contains("cleared interval={interval} ")
      }
    }
  })
}
