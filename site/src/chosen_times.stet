// The times that the landlord has chosen for a repair, with the latest last. They're kept apart
// from the lists that they were chosen in, since those come and go as offers, visits and notice
// change.
import ../../share/slot { Slot }
import ../../src/suggestions { Stretch, Suggestions }

// `minutes` is the repair's length.
pub helper chosen_times(found: Suggestions, minutes: Int) {
  var chosen: List<Slot> = []

  // The choices that no longer suit.
  pub live lost = @chosen.filter(choice => {
    not (found.stretches + found.other_weeks).any(it => times_in(it, minutes).has(choice))
  })

  pub fn shown_in(times: [Slot]) -> Slot? { selected(times, @chosen, @lost) }

  // It replaces whatever was chosen from the same `times`.
  pub fn choose(choice: Slot, times: [Slot]) {
    others = @chosen.filter(it => it != choice and not times.has(it) and not @lost.has(it))
    @chosen = others + [choice].list()
  }

  // Picking the time that a list shows already makes no event, so going to the list or pressing its
  // Reserve has to count. It ranks below every other choice, since Tab may just be passing through.
  // Returns false if it was a choice already.
  pub fn keep(shown: Slot) -> Bool {
    if @chosen.has(shown) { return false }
    @chosen.insert(0, shown)
    true
  }

  pub fn clear() { @chosen = [] }
}

pub fn time_in(stretch: Stretch, from: Int, minutes: Int) -> Slot {
  Slot { day: stretch.slot.day, from, to: from + minutes }
}

// The visits of this length that a stretch has room for.
pub fn times_in(stretch: Stretch, minutes: Int) -> List<Slot> {
  stretch.starts.map(from => time_in(stretch, from, minutes))
}

// Which of a list's `times` it shows, and its Reserve books. `lost` has the chosen times that no
// longer suit.
pub fn selected(times: [Slot], chosen: [Slot], lost: [Slot]) -> Slot? {
  claim if result is some(time) { times.has(time) }

  // The latest choice stays chosen while it suits, and nothing takes its place once it doesn't.
  claim if chosen.last() is some(latest) {
    if lost.has(latest) { result is none } else { not times.has(latest) or result == some(latest) }
  }

  if chosen.last_where(it => times.has(it) or lost.has(it)) is some(latest) {
    return if lost.has(latest) { none } else { copy latest }
  }

  // A stretch that has split off may be drawn just where the chosen one was.
  first = try times.first()
  if chosen.any(it => it.day == first.day) { none } else { copy first }
}
