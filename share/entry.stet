// How someone gets into a flat: a tenant is at home to let them in, or they use the key.
pub type Entry = home | key

pub table Entry.label(self) -> Str {
  :home => "someone will be home"
  :key  => "use the key"
}

pub fn Entry.text(self, is_for_one_visit: Bool) -> Text {
  if is_for_one_visit { "{@label()}, for this visit only" } else { @label() }
}
