// The questionnaire. Saved replies and batches refer to these cases, so never reuse one for
// something else.

pub table Reason | label: Str            | hint: Str {
  pay            | "Pay and benefits"    | "Salary, bonus, pension or leave"
  growth         | "Room to grow"        | "Promotion, training or new challenges"
  manager        | "My manager"          | "Support, feedback or trust"
  workload       | "Workload"            | "Long hours, pressure or burnout"
  flexibility    | "Flexibility"         | "Where and when the work is done"
  recognition    | "Recognition"         | "Feeling unseen or undervalued"
  culture        | "Team and culture"    | "Belonging, fairness or respect"
  direction      | "Company direction"   | "Leadership, strategy or job security"
  work           | "The work itself"     | "Not what I expected, or enjoy"
  offer          | "Another opportunity" | "A new job, studies or my own venture"
  personal       | "Personal reasons"    | "Family, health, moving or retiring"
  other          | "Something else"      | "A reason that isn't listed"
}

pub table WouldReturn | label: Str {
  yes                 | "Yes"
  maybe               | "Maybe"
  no                  | "No"
}

pub type Reasons = List<Reason> where 1 <= it.size <= Reason.all.size, "Choose at least one reason."

// These are shown among the departments, so none can have either name.
pub const rather_not_say = "Rather not say"
pub const everyone_else = "Everyone else"
