// A change that the sheet won't make, with a sentence for the reporter that says why.
pub data Refusal { reason: Text }

pub fn Refusal.new(reason: Str) -> Refusal { Refusal { reason } }
