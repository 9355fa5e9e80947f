// One visit for a repair. Its time never changes: a changed time is another visit.
import ../share/entry { Entry }
import ../share/flat { Flat }
import ../share/job { Job, NeededFlats, Title }
import ../share/status { Status }
import ./periods { Period }
import ./request_types { Question, Replies }

pub data Yes { flat: Flat, by: Text, at: Moment }

pub type Cause = withdrawn(Flat) | cancelled | time_changed | tenant_left
pub data Ending { cause: Cause, by: Text, at: Moment, reason: Text = "" }

// The flats that one edit added to a visit after it was reserved.
pub data Addition { flats: List<Flat>, at: Moment }

// It keeps the title and the flats that were agreed to, since the repair may be edited afterwards.
pub data Visit {
  repair_id: Text,
  title: Title,
  flats: NeededFlats,
  period: Period,
  reserved_at: Moment,
  is_first: Bool,
  yeses: List<Yes> = [],
  ending: Ending? = none,

  // Once something has been done that relies on its being over, no clock can bring it back.
  stays_over: Bool = false,

  // The request that asked about this time, if one did. The yeses to that are now for this visit.
  request_id: Text? = none,

  // `flats` includes these.
  additions: List<Addition> = [],
}

pub fn Visit.question(self) -> Question? {
  Question { repair_id: @repair_id, request_id: try @request_id, period: @period }
}

// The way in that a flat gave with its yes, if it was asked about this visit's time and said one.
pub fn Visit.entry_by_yes(self, replies: Replies) -> Entry? {
  (try replies.get(try @question())).answer.entry()
}

pub fn Visit.has_passed(self, now: Moment) -> Bool { @stays_over or @period.end <= now }

// Whether it's still to come or under way, even if it isn't confirmed yet.
pub fn Visit.is_standing(self, now: Moment) -> Bool {
  claim result == (@status(now) is :confirmed | :unconfirmed)

  @ending is none and not @has_passed(now)
}

// Whether it stands at some time, and so would if the server's clock were set back far enough.
pub fn Visit.can_stand(self) -> Bool {
  claim every now: Moment { result or not @is_standing(now) }

  @ending is none and not @stays_over
}

// A flat's offer is its permission for a repair's first visit. Any later one needs its yes too.
pub fn Visit.is_waiting_for(self, flat: Flat) -> Bool {
  @flats.has(flat) and not @is_first and not @yeses.any(yes => yes.flat == flat)
}

pub fn Visit.status(self, now: Moment) -> Status {
  spec all_agree = @is_first or every flat in @flats {
    any yes in @yeses { yes.flat == flat }
  }

  claim (result is :confirmed)
    == (@ending is none and not @stays_over and now < @period.end and all_agree)
  claim (result is :called_off) == (@ending is not none)

  if @ending is not none { return :called_off }
  is_agreed = not @flats.any(flat => @is_waiting_for(flat))
  if @has_passed(now) {
    if is_agreed { :over } else { :missed }
  } else {
    if is_agreed { :confirmed } else { :unconfirmed }
  }
}

pub fn Visit.is_for(self, job: Job) -> Bool {
  // The rules and the code both call this, so only this claim would notice a mistake in it.
  claim if result {
    @flats == job.flats and @period.end - @period.start == job.length()
  }

  @title == job.title and @flats == job.flats and @period.end - @period.start == job.length()
}

// Those of `flats` that it doesn't need yet.
pub fn Visit.lacks(self, flats: [Flat]) -> List<Flat> {
  // The rules and the code both call this, so only this claim would notice a mistake in it.
  claim every flat: Flat {
    result.has(flat) == (flats.has(flat) and not @flats.has(flat))
  }

  flats.filter(flat => not @flats.has(flat))
}
