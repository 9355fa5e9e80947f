// What the landlord has called the house and its flats, and which clock it keeps.
import json { Json }
import ./flat { Flat }

pub type PlaceName = Text
  where not it.is_blank() and it.char_count() <= 40, "Enter a name of up to 40 characters."

pub data House {
  name: PlaceName = "All Three Flats",
  flat_1: PlaceName = "Flat 1",
  flat_2: PlaceName = "Flat 2",
  flat_3: PlaceName = "Flat 3",
  time_zone: Text = "Europe/London",
}

// Everyone in the house may read all of it, and the landlord may set all of it.
pub House is Json

pub fn House.flat_name(self, flat: Flat) -> Text {
  match flat {
    1 => @flat_1
    2 => @flat_2
    else => @flat_3
  }
}

// "Flat 2 was added", or "Flat 2 and Flat 3 were added"
pub fn House.were_added(self, flats: [Flat]) -> Text {
  names = flats.map(flat => @flat_name(flat)).join(" and ")
  if flats.size == 1 { "{names} was added" } else { "{names} were added" }
}
