// The two companies, and what their machines are called.
import json { Json }

pub type Company = a | b
pub Company is Json

const label_characters = ascii_set_where(c => c is 'a'..='z' | '0'..='9' | '-' | '_' | '.')

// What an administrator calls a machine. It's only used to make the machine's id.
pub type Label = Text
  where 1 <= it.size <= 100 and it.skip(0, label_characters) == it.size,
    "must be 1 to 100 lower-case letters, digits, dots, hyphens or underscores"

// Both companies may have a "db", so an id begins with its company, as in "a.db".
pub fn machine_id(company: Company, label: Label) -> Text { "{company.name}.{label}" }
