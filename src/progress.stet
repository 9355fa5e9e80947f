// How a request is getting on, which only the landlord sees.
import ../share/answer { Answer }
import ../share/flat { Flat }
import ../share/slot { Slot }
import ./access { Viewer }
import ./door { doors_for, ruled_out, suits }
import ./house_clock { HouseClock }
import ./periods { covers }
import ./state { State }

pub data FlatAnswer { key flat: Flat, answer: Answer?, is_offered: Bool }

// `ruled_out` says why, if notice or another visit no longer allows it.
pub data TimeProgress { slot: Slot, flats: List<FlatAnswer>, is_ready: Bool, ruled_out: Text? }

pub data Progress { request_id: Text, times: List<TimeProgress> }

pub fn Progress.is_ready(self, slot: Slot) -> Bool {
  @times.any(it => it.slot == slot and it.is_ready)
}

pub fn Progress.has_only_noes(self) -> Bool {
  @times.all(it => it.flats.any(flat => flat.answer == some(:no)))
}

// It's none for a tenant, or if the repair has no request.
pub fn of(db: State, viewer: Viewer, repair_id: Str, now: Moment) -> Progress? {
  claim if result is not none { viewer.is_landlord() }

  // A time is ready just when it suits every flat, which is what a reservation goes by.
  claim if result is some(shown) {
    db.requests.row(repair_id) is some(asked)
      and db.repairs.row(repair_id) is some(it)
      and shown.times.size == asked.times.size
      and every i in 0..asked.times.size {
        shown.times[i].is_ready
          == every flat in it.job.flats { suits(db, repair_id, flat, asked.times[i], now) }
      }
  }

  if not viewer.is_landlord() { return none }
  (request, repair) = (try db.requests.get(repair_id), try db.repairs.get(repair_id))
  (doors, clock) = (doors_for(db, viewer, repair_id, repair.job, now), HouseClock(db.house))
  times = request.times.map(period => TimeProgress {
    slot: clock.slot(period),
    flats: doors.map(door => FlatAnswer {
      flat: door.flat,
      answer: request.answer(access.replies(db, viewer, door.flat), repair_id, period),
      is_offered: covers(door.offers, period),
    }),
    is_ready: doors.all(door => door.obstacle(period, now) is none),
    ruled_out: ruled_out(db, doors, period, now),
  })

  Progress { request_id: request.id, times }
}
