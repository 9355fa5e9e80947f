// Where a visit stands. `:missed` is for one whose time went by before every flat had said yes.
pub type Status = confirmed | unconfirmed | called_off | over | missed

pub fn Status.is_standing(self) -> Bool { self is :confirmed | :unconfirmed }

pub table Status.label(self) -> Str {
  :confirmed   => "Confirmed"
  :unconfirmed => "Not confirmed yet"
  :called_off  => "Called off"
  :over        => "Over"
  :missed      => "Never confirmed"
}
