// The example mission, for other tests to share.
import ./activities { Week }
import ./dictionary { Dictionary }
import ./sequences

pub const dictionary_text: Str = embed "../example/dictionary.txt"
pub const sequences_text: Str = embed "../example/sequences.txt"
pub const contacts_text: Str = embed "../example/contacts.txt"
pub const week_text: Str = embed "../example/week.txt"

pub fn kestrel() -> Dictionary { dictionary.parse(dictionary_text) }

pub fn week_of(text: Str) -> Week {
  activities.parse(text, kestrel(), sequences.parse(sequences_text, kestrel()))
}
