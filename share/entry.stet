// An entry is a question or an answer that a guide has typed in.

pub type EntryText = Text
  where not it.is_blank() and it.char_count() <= 600,
    "Type what they said, in up to 600 characters."

// This is empty if the visitor isn't named.
pub type Speaker = Text where it.char_count() <= 60, "Say who it was in up to 60 characters."

pub data Words { text: EntryText, speaker: Speaker }

pub type Reason = Text where it.char_count() <= 200, "Keep the reason to 200 characters."

pub type Status = waiting | approved | declined(reason: Reason)
