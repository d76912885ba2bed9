// What a search comes to.
import ./plan { Choice }

// `choices` is none if no valid plan was found. If `is_exhaustive`, no valid plan produces more,
// and with no `choices` there's no valid plan.
pub data Outcome { choices: List<Choice>?, is_exhaustive: Bool }
