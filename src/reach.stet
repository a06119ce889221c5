// Which questions an answer reaches. The line, a stop's cards and the public board all ask this.

// Where an entry was typed in. `village` is the kept listing, and an answer has its question's
// group.
pub data Origin { group: Int, stop: Int, village: Int }

// This doesn't know whether the answer is set aside, so callers leave those out first.
pub fn reaches(answer: Origin, question: Origin) -> Bool {
  answer.group == question.group
    and question.stop < answer.stop
    and question.village != answer.village
}
