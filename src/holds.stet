// Hours that a flat holds for one visit, as they're saved. permission.stet says when it does.
import server/store
import ../share/entry { Entry }
import ../share/flat { Flat }
import ./periods { Period }
import ./visit { Visit }

// It's for whichever of its visit's hours aren't on ordinary offer.
pub data Hold { entry: Entry, lent: Lent }

// The hours that were on ordinary offer until the key was lent, and that have had no no since.
// Earlier releases didn't record them, but only the times that had a no.
pub type Lent = hours(List<Period>) | unrecorded(declined: List<Period>)

pub Hold is store.Row {
  version = 2
  fn upgrade(take old: HoldV1) -> Hold {
    lent: Lent = if old.entry is :key { :unrecorded(old.declined) } else { :hours([]) }
    Hold { entry: old.entry, lent }
  }
}

data HoldV1 { entry: Entry, declined: List<Period> = [] }
pub HoldV1 is store.Row

// If they weren't recorded, a flat that gave the visit no yes must have offered all its hours. One
// that gave a yes to an asked time may have offered none.
pub spec fn Hold.has_lent(self, flat: Flat, visit: Visit, moment: Moment) -> Bool {
  visit.period.includes(moment) and match @lent {
    :hours(lent) => any period in lent { period.includes(moment) }
    :unrecorded(declined) => not may_be_on_yes(flat, visit)
      and not any period in declined { period.includes(moment) }
  }
}

fn may_be_on_yes(flat: Flat, visit: Visit) -> Bool {
  visit.request_id is not none and visit.yeses.any(yes => yes.flat == flat)
}

pub fn lent_hours(held: Holds, flat: Flat, id: Str, visit: Visit) -> List<Period> {
  claim every moment: Moment {
    (any period in result { period.includes(moment) })
      == (held.get(id) is some(hold) and hold.has_lent(flat, visit, moment))
  }

  match held.get(id)?.lent else return [] {
    :hours(lent) => periods.inside(lent, visit.period)
    :unrecorded(_) if may_be_on_yes(flat, visit) => []
    :unrecorded(declined) => {
      var left: List<Period> = [visit.period]
      for gap in declined { left = left.flat_map(it => it.without(gap)) }
      left
    }
  }
}

pub type Holds = Map<Text, Hold>  // by the visit's id

pub data SavedHolds { holds: Holds }

// Earlier releases only saved the ids of the visits that the key was lent for.
pub SavedHolds is store.Row {
  version = 2
  fn upgrade(take lent: List<Text>) -> SavedHolds {
    SavedHolds { holds: Map.of(lent, id => (id, Hold { entry: :key, lent: :unrecorded([]) })) }
  }
}
