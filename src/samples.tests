// The example mission, for other tests to share.
import ./dictionary { Dictionary }

pub const dictionary_text: Str = embed "../example/dictionary.txt"
pub const sequences_text: Str = embed "../example/sequences.txt"

pub fn kestrel() -> Dictionary { dictionary.parse(dictionary_text) }
