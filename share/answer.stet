// What a flat says about a time that it's asked about. It's sent to src/replies.stet.
import ./entry { Entry }

pub type Answer = home | key | no

pub table Answer.label(self) -> Str {
  :home => "I'll be home"
  :key  => "Use the key"
  :no   => "No"
}

// The way in that a yes gives.
pub fn Answer.entry(self) -> Entry? {
  // The rules and the code both call this, so only this claim would notice a mistake in it.
  claim (result is none) == (self is :no) and (result == some(Entry.key)) == (self is :key)

  match self {
    :home => Entry.home
    :key => Entry.key
    :no => none
  }
}
