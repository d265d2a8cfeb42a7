// The text in the paste form, read as far as it can be.
import ../rules/refusal { Refusal }
import ./layout { read_layout }
import ./naming { Question, find_naming, unanswered }
import ./pasted { Pasted }

pub type Stage = blank | awaiting_answer | refused(Text) | ready(Pasted)

// The question is there at any stage, so that an answer that gets the table refused can be changed.
pub data Draft { question: Question = Question {}, stage: Stage }

// `answered` is the last question that the reporter answered, perhaps about another text.
pub fn Draft.new(text: Str, answered: Question = Question {}) -> Draft {
  if text.is_blank() { return Draft { stage: :blank } }

  table = read_layout(text) catch e { return Draft { stage: :refused(e.reason) } }
  (question, found) = find_naming(table, answered)
  naming = found else return Draft { question, stage: :awaiting_answer }
  stage = Stage.ready(Pasted(table, naming)) catch e { Stage.refused(e.reason) }
  Draft { question, stage }
}

// The table to add to a sheet. It fails with what she's told if there's none yet.
pub fn Draft.pasted(self) -> Pasted {
  match @stage {
    :ready(pasted) => pasted
    :awaiting_answer => fail Refusal(unanswered)
    :blank | :refused(_) => fail Refusal("There’s no table to add yet.")
  }
}
