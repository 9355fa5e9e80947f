// A slow, plain version of the rules in NOTES.md, for one Wednesday in whole hours. It shares no
// logic with the server, which races.tests compares it with.
import ../share/entry { Entry }
import ../share/flat { Flat }
import ../share/status { Status }

pub type Hour = Int where 9 <= it <= 13

pub table Fault | hours: Int {
  ceiling       | 2
  tap           | 1
  wiring        | 1
}

pub fn Fault.flats(self) -> List<Flat> {
  match self {
    :ceiling => [1, 2]
    :tap => [1]
    :wiring => [1, 2, 3]
  }
}

// A step that names a fault is about its latest visit, as the screens last showed it.
pub type Step =
  | reserve(Fault, Hour)
  | say_yes(Fault, Flat)
  | withdraw(Fault, Flat)
  | set_entry(Fault, Flat, Entry)
  | cancel(Fault)
  | set_closed(Fault, Bool)
  | offer(Flat, first: Hour, last: Hour, Entry)
  | take_back(Flat, Hour)
  | move_out(Flat)

// `is_history` is for one that's over even if the clock is set back.
pub data PlainVisit {
  fault: Fault,
  from: Int,
  to: Int,
  awaited: List<Flat>,
  is_off: Bool = false,
  is_history: Bool = false,
}

// What a flat's diary says of an hour. `only_for` is the one visit that may use it, if any is.
pub data Mark { entry: Entry, only_for: Int? = none }

pub data Run { from: Int, to: Int, mark: Mark }

// `now` is the hour that has just struck, counting from the start of Wednesday.
pub data PlainHouse {
  now: Int,
  notices: Map<Flat, Int>,
  diary: Map<(Flat, Int), Mark> = Map(),
  visits: List<PlainVisit> = [],
  closed: Set<Fault> = Set(),
  empty: Set<Flat> = Set(),
}

// Returns whether the step is accepted. `seen` is the house as its sender's screen showed it.
pub fn PlainHouse.apply(edit self, step: Step, seen: PlainHouse) -> Bool {
  match step {
    :reserve(fault, hour) => @count(fault) == seen.count(fault) and @reserve(fault, hour)
    :say_yes(fault, flat) => {
      index = @answerable(fault, flat, seen) else return false
      @visits[index].awaited.retain(other => other != flat)
      true
    }
    :withdraw(fault, flat) => {
      index = @answerable(fault, flat, seen) else return false
      @fill(flat, @visits[index].from, @visits[index].to, none)
    }
    :set_entry(fault, flat, entry) => {
      index = @answerable(fault, flat, seen) else return false
      (from, to) = (@visits[index].from, @visits[index].to)
      if entry is :home { return @fill(flat, from, to, Mark { entry }) }
      @entry(flat, from, to) == some(:key) or @fill(flat, from, to, Mark { entry, only_for: index })
    }
    :cancel(fault) => {
      index = @answerable(fault, none, seen) else return false
      @end_visit(index)
      true
    }
    :set_closed(fault, is_closed) => {
      if is_closed and @coming().any(it => it.fault == fault) { return false }
      if is_closed { @closed.add(fault) } else { _ = @closed.swap_remove(fault) }
      if is_closed { @end_visits(fault) }
      true
    }
    :offer(flat, first, last, entry) => {
      to = max(first, last) + 1
      not @empty.has(flat) and @now < to and @fill(flat, min(first, last), to, Mark { entry })
    }
    :take_back(flat, hour) => {
      run = seen.run_at(flat, hour) else return false
      is_as_seen = @runs(flat).has(run) and @shown_in(flat, run) == seen.shown_in(flat, run)
      is_as_seen and @fill(flat, run.from, run.to, none)
    }
    :move_out(flat) => {
      if @empty.has(flat) { return false }
      @empty.add(flat)
      @notices[flat] = max(@notice(flat), 24)
      @fill(flat, 0, 24, none)
    }
  }
}

fn PlainHouse.reserve(edit self, fault: Fault, from: Int) -> Bool {
  (to, flats) = (from + fault.hours, fault.flats())
  if @closed.has(fault) { return false }
  if flats.any(flat => from - @now <= @notice(flat) or @entry(flat, from, to) is none) {
    return false
  }

  if @diary.any(
    ((flat, hour), mark) => flats.has(flat) and from <= hour < to and mark.only_for is not none
  ) {
    return false
  }

  for other in @coming() {
    if other.fault == fault {
      if other.from == from { return false }
    } else if other.from < to and from < other.to and other.fault.flats().any(it => flats.has(it)) {
      return false
    }
  }

  is_first = @count(fault) == 0
  @end_visits(fault)
  @visits.push(PlainVisit { fault, from, to, awaited: if is_first { [] } else { flats } })
  true
}

fn PlainHouse.end_visits(edit self, fault: Fault) {
  for index in 0..@visits.size {
    if @visits[index].fault == fault { @end_visit(index) }
  }
}

fn PlainHouse.end_visit(edit self, index: Int) {
  if @is_ahead(@visits[index]) {
    @visits[index].is_off = true
  } else {
    @visits[index].is_history = true
  }

  @diary.retain((_, mark) => mark.only_for != some(index))
}

// Writes in a flat's diary, or rubs it out. Only rubbing out may cost the flat a visit.
fn PlainHouse.fill(edit self, flat: Flat, from: Int, to: Int, mark: Mark?) -> Bool {
  var next = copy self
  for hour in from..to {
    if mark is some(written) {
      next.diary[(flat, hour)] = written
    } else {
      _ = next.diary.swap_remove((flat, hour))
    }
  }

  for index, visit in @visits {
    if visit.is_off or not visit.fault.flats().has(flat) { continue }
    if next.entry(flat, visit.from, visit.to) is not none { continue }
    if mark is not none and @is_coming(visit) { return false }
    next.end_visit(index)
  }

  for run in next.all_runs(flat) {
    if run.to <= @now { next.throw_away(flat, run) }
  }

  self = next
  true
}

// An offer that's over is thrown away, unless a visit in it could come back. A visit that's only
// partly in it keeps its own hours.
fn PlainHouse.throw_away(edit self, flat: Flat, run: Run) {
  var held = Map<Int, Int>()  // each hour's visit
  for index, visit in @visits {
    if visit.is_off or visit.is_history or not visit.fault.flats().has(flat) { continue }
    if run.from <= visit.from and visit.to <= run.to { return }
    for hour in visit.from..visit.to { held[hour] = index }
  }

  for hour in run.from..run.to {
    if held.get(hour) is some(index) {
      @diary[(flat, hour)] = Mark { ..run.mark, only_for: index }
    } else {
      _ = @diary.swap_remove((flat, hour))
    }
  }
}

// The visit that a screen's button is for, if the flat may still answer. The landlord has no flat.
fn PlainHouse.answerable(self, fault: Fault, flat: Flat?, seen: PlainHouse) -> Int? {
  index = try seen.visits.find_last_where(it => it.fault == fault)
  if flat is some(own) and (@empty.has(own) or not fault.flats().has(own)) { return none }
  if @is_coming(@visits[index]) { index } else { none }
}

fn PlainHouse.notice(self, flat: Flat) -> Int { @notices.get(flat) else 24 }
fn PlainHouse.count(self, fault: Fault) -> Int { @visits.count(it => it.fault == fault) }
fn PlainHouse.is_ahead(self, visit: PlainVisit) -> Bool { not visit.is_history and @now < visit.to }
fn PlainHouse.is_coming(self, visit: PlainVisit) -> Bool { not visit.is_off and @is_ahead(visit) }
pub fn PlainHouse.coming(self) -> List<PlainVisit> { @visits.filter(it => @is_coming(it)) }

pub fn PlainHouse.status(self, visit: PlainVisit) -> Status {
  match (visit.is_off, @is_ahead(visit), visit.awaited.is_empty()) {
    (true, _, _) => :called_off
    (_, true, true) => :confirmed
    (_, true, false) => :unconfirmed
    (_, false, true) => :over
    (_, false, false) => :missed
  }
}

// The way in, if every one of these hours is offered with the same one.
pub fn PlainHouse.entry(self, flat: Flat, from: Int, to: Int) -> Entry? {
  first = try @diary.get((flat, from))?.entry
  for hour in from..to {
    if @diary.get((flat, hour))?.entry != some(first) { return none }
  }

  first
}

// The flat's offers that aren't over.
pub fn PlainHouse.runs(self, flat: Flat) -> List<Run> {
  @all_runs(flat).filter(run => @now < run.to)
}

fn PlainHouse.all_runs(self, flat: Flat) -> List<Run> {
  var runs = List<Run>(), from = 0
  for hour in 1..=24 {
    if @diary.get((flat, hour)) == @diary.get((flat, from)) { continue }
    if @diary.get((flat, from)) is some(mark) { runs.push(Run { from, to: hour, mark }) }

    from = hour
  }

  runs
}

fn PlainHouse.run_at(self, flat: Flat, hour: Int) -> Run? {
  copy @runs(flat).first_where(run => run.from <= hour < run.to)
}

fn PlainHouse.shown_in(self, flat: Flat, run: Run) -> Set<(Fault, Int, Status)> {
  inside =
    @coming().filter(it => it.fault.flats().has(flat) and run.from < it.to and it.from < run.to)
  Set.of(inside.map(it => (it.fault, it.from, @status(it))))
}
