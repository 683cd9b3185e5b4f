// Adds up a replayed game's intervals, and writes its score as comma-separated values.
import ./dispatch { UnitNumber }
import ./game { Game }
import ./market { Outcome }
import ./protocol { Instruction, price_text }
import ./settlement { Account, Cents }

pub type Scoresheet {
  game: Game,
  totals: List<Account>,  // one for each unit, in the game file's order
  statement_for: UnitNumber?,
  entries: List<(Instruction, Account)>,  // that unit's, for each interval
} where totals.size == game.units.size

pub fn Scoresheet.new(take game: Game, statement_for: UnitNumber?) -> Scoresheet {
  totals = List.filled(game.units.size, Account {})
  Scoresheet { game, totals, statement_for, entries: [] }
}

pub fn Scoresheet.add(edit self, outcome: Outcome) {
  for i, account in settlement.settle(@game, outcome) {
    @totals[i].add(account)
    instruction = outcome.instructions[i]
    if instruction.unit == @statement_for { @entries.push((instruction, account)) }
  }
}

const account_columns = "mwh,revenue,cost,penalty,profit,benchmark,gain"

pub data NoSuchUnit { number: UnitNumber }

// Returns the lines of one team's statement if that was asked for, and otherwise of the ranking.
pub fn Scoresheet.lines(self) -> List<Text> {
  number = @statement_for else return @ranking()
  at = @game.units.find_where(player => player.number == number) else fail NoSuchUnit { number }
  var lines: List<Text> = ["interval,status,price,{account_columns}"]
  for (instruction, account) in @entries {
    price = price_text(instruction.clearing_price)
    lines.push("{instruction.interval},{instruction.status()},{price},{cells(account)}")
  }

  lines + ["total,,,{cells(@totals[at])}"]
}

fn Scoresheet.ranking(self) -> List<Text> {
  teams = List.filled_by(@totals.size, i => Team { unit: @game.units[i].number, total: @totals[i] })
  var lines: List<Text> = ["rank,unit,trips,{account_columns}"], sum = Account {}
  for (rank, team) in ranked(teams) {
    lines.push("{rank},{team.unit},{team.total.trips},{cells(team.total)}")
    sum.add(team.total)
  }

  lines + ["total,,{sum.trips},{cells(sum)}"]
}

data Team { unit: UnitNumber, total: Account }

// Returns each team with its rank, best first.
fn ranked(teams: [Team]) -> List<(Int, Team)> {
  claim is_permutation(result.map(place => place.1), teams)
  claim every (rank, team) in result {
    rank == 1 + teams.count(rival => rival.total.gain() > team.total.gain())
  }

  claim every i in 1..result.size {
    (above, below) = (result[i - 1].1, result[i].1)
    above.total.gain() > below.total.gain()
      or (above.total.gain() == below.total.gain() and above.unit <= below.unit)
  }

  teams
    .sorted_by(team => (-team.total.gain(), team.unit))
    .map(team => (1 + teams.count(rival => rival.total.gain() > team.total.gain()), team))
}

fn cells(account: Account) -> Text {
  amounts = [
    account.revenue,
    account.cost,
    account.penalty,
    account.profit(),
    account.benchmark,
    account.gain(),
  ]

  "{account.mwh},{amounts.map(amount => money(amount)).join(",")}"
}

fn money(cents: Cents) -> Text {
  sign = if cents < 0 { "-" } else { "" }
  "{sign}{cents.abs() / 100}.{Int(cents.abs() % 100).zero_pad(2)}"
}
