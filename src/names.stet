// The two companies, and what their machines are called.
import json { Json }
import server/store

pub type Company = a | b
pub Company is Json

const label_characters = ascii_set_where(c => c is 'a'..='z' | '0'..='9' | '-' | '_' | '.')

// What an administrator calls a machine or an application.
pub type Label = Text
  where 1 <= it.size <= 100 and it.skip(0, label_characters) == it.size,
    "must be 1 to 100 lower-case letters, digits, dots, hyphens or underscores"

// Both companies may have a "db", so an id begins with its company, as in "a.db".
pub fn machine_id(company: Company, label: Label) -> Text { "{company.name}.{label}" }

const name_characters = ascii_set_where(c => c is 'a'..='z' | '0'..='9' | '-' | '_' | '.' | ':')

// A name on a network. It's kept in one spelling, so that "DB." and "db" are seen to clash.
pub type Name { pub readonly spelling: Text }

pub Name is store.Row

pub Name is Shown {
  fn text(self) -> Text { @spelling }
}

pub Name is FromText {
  misfit = "must be a host name of up to 253 ASCII letters, digits and - _ . :"

  fn read(text: Str) -> Name? {
    spelling = text.trim_suffix(".").lower_ascii()
    is_valid = 1 <= spelling.size <= 253
      and spelling.skip(0, name_characters) == spelling.size
      and spelling.split('.').all(part => not part.is_empty())
    if is_valid { Name { spelling } } else { none }
  }
}

// A name on one company's old network. Several of that company's machines may share it.
pub data Host is Json { company: Company, name: Name }

// A host as the tables and indexes know it: its company, and then its name.
pub type HostKey = (Text, Text)

pub fn Host.key(self) -> HostKey { (@company.name, @name.spelling) }

// The claims compare hosts by their keys, so a key mustn't confuse two companies or two names.
pub proof fn keys_tell_hosts_apart(one: Host, other: Host) {
  claim (one.key() == other.key()) == (one == other)
}
