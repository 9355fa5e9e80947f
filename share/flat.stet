// The house has three flats, which go by their numbers. Their names are only for showing.
pub type Flat = Int where 1 <= it <= 3, "Choose one of the three flats."

pub const all_flats: List<Flat> = [1, 2, 3]
