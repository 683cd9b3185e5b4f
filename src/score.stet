// Adds up a replayed game's intervals, and writes its score as comma-separated values.
import ./bidding { Bid, Trip }
import ./dispatch { UnitNumber }
import ./game { Game, Interval }
import ./market { Outcome }
import ./report { Report }
import ./settlement { Account, Cents }

// Takes the place of the log in a replay, and keeps the score instead.
pub type Scorer { sheet: Scoresheet? }

pub fn Scorer.new() -> Scorer { Scorer { sheet: none } }

pub Scorer is Report {
  fn replaying(edit self, game: Game) {
    @sheet = Scoresheet { game, totals: List.filled(game.units.size, Account {}) }
  }

  fn bid(self, _interval: Interval, _unit: UnitNumber, _bid: Bid) {}
  fn trip(self, _interval: Interval, _unit: UnitNumber, _trip: Trip) {}

  fn result(edit self, outcome: Outcome) {
    edit sheet = @sheet else panic("a replay names its game first")
    sheet.add(outcome)
  }
}

pub fn Scorer.finish(take self) -> Scoresheet { @sheet else panic("a game has been replayed") }

// `totals` has an item for each unit, in the game file's order.
pub type Scoresheet { game: Game, totals: List<Account> } where totals.size == game.units.size

fn Scoresheet.add(edit self, outcome: Outcome) {
  for i, account in settlement.settle(@game, outcome) { @totals[i].add(account) }
}

const account_columns = "mwh,revenue,cost,penalty,profit,benchmark,gain"

// Returns the lines of the table that ranks the teams.
pub fn Scoresheet.ranking(self) -> List<Text> {
  teams = List.filled_by(@totals.size, i => Team { unit: @game.units[i].number, total: @totals[i] })
  var lines: List<Text> = ["rank,unit,trips,{account_columns}"], sum = Account {}
  for (rank, team) in ranked(teams) {
    lines.push("{rank},{team.unit},{team.total.trips},{cells(team.total)}")
    sum.add(team.total)
  }

  lines + ["total,,{sum.trips},{cells(sum)}"]
}

data Team { unit: UnitNumber, total: Account }

// Returns each team with its rank, best first.
fn ranked(teams: [Team]) -> List<(Int, Team)> {
  teams
    .sorted_by(team => (-team.total.gain(), team.unit))
    .map(team => (1 + teams.count(rival => rival.total.gain() > team.total.gain()), team))
}

fn cells(account: Account) -> Text {
  amounts = [
    account.revenue,
    account.cost,
    account.penalty,
    account.profit(),
    account.benchmark,
    account.gain(),
  ]

  "{account.mwh},{amounts.map(amount => money(amount)).join(",")}"
}

fn money(cents: Cents) -> Text {
  sign = if cents < 0 { "-" } else { "" }
  "{sign}{cents.abs() / 100}.{Int(cents.abs() % 100).zero_pad(2)}"
}
