// The limits at which an attempt is cut off.

pub table Limit | wording: Str {
  timeout       | "timed out"
  silence       | "was silent"
}
