// What the landlord enters about a repair.
import json { Json }
import ./flat { Flat }
import ./slot { day_begins, day_ends, step }

pub type Title = Text
  where not it.is_blank() and it.char_count() <= 80, "Say what needs doing, in up to 80 characters."

pub type Worker = Text where it.char_count() <= 80, "Keep this to 80 characters."
pub type Note = Text where it.char_count() <= 500, "Keep this to 500 characters."

pub type Minutes = Int
  where step <= it <= day_ends - day_begins and it % step == 0,
    "Choose whole half hours, up to 14 hours."

pub type NeededFlats = List<Flat> where 1 <= it.size <= 3, "Tick each flat that this repair needs."

pub data Job {
  title: Title,
  flats: NeededFlats,
  minutes: Minutes = 60,
  worker: Worker = "",
  note: Note = "",
}

// The flats that it needs may read all of it, and the landlord may set all of it.
pub Job is Json

pub fn Job.length(self) -> Duration {
  claim result.seconds() == @minutes * 60

  1m * @minutes
}

pub fn length_text(minutes: Int) -> Text {
  if minutes < 60 { return "{minutes} minutes" }
  if minutes % 60 == 0 {
    (minutes / 60).with_noun("hour", "hours")
  } else {
    "{minutes / 60}½ hours"
  }
}

expect [length_text(30), length_text(60), length_text(150)] == ["30 minutes", "1 hour", "2½ hours"]
