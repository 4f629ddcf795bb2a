// What one issue says about one quantity at one place. Nothing here can see another issue.
import ./amount { Amount }
import ./times { ValidTime }

// What an issue says for a valid time. It's disputed if the issue gave two different numbers.
pub type Statement = agreed(Amount) | disputed

pub type Issue { statements: Map<ValidTime, Statement> }

// What an issue has to say to a question.
pub type Finding = found(Amount) | conflict | not_covered

pub fn Issue.new() -> Issue { Issue { statements: Map() } }

pub fn Issue.statement(self, valid: ValidTime) -> read Statement? { @statements.get(valid) }

pub fn Issue.add(edit self, valid: ValidTime, amount: Amount) {
  if edit @statements.get(valid) is some(statement) {
    if statement != :agreed(amount) { statement = :disputed }
    return
  }

  @statements[valid] = :agreed(amount)
}

// Returns the number that was published for exactly this valid time.
pub fn Issue.find(self, valid: ValidTime) -> Finding {
  match @statement(valid) {
    some(:agreed(amount)) => :found(amount)
    some(:disputed) => :conflict
    none => :not_covered
  }
}
