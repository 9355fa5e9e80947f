// A slow, plain version of the rules in NOTES.md, for one Wednesday in whole hours. It shares no
// logic with the server, which races.tests compares it with.
import ../share/answer { Answer }
import ../share/entry { Entry }
import ../share/flat { Flat, all_flats }
import ../share/status { Status }

pub type Hour = Int where 9 <= it <= 13

pub table Fault | hours: Int {
  ceiling       | 2
  tap           | 1
  wiring        | 1
}

pub fn Fault.first_flats(self) -> List<Flat> {
  match self {
    :ceiling => [1, 2]
    :tap => [1]
    :wiring => [1, 2, 3]
  }
}

// A step that names a fault is about its latest visit or its request, as the screens last showed
// it.
pub type Step =
  | reserve(Fault, Hour)
  | say_yes(Fault, Flat)
  | withdraw(Fault, Flat)
  | set_entry(Fault, Flat, Entry)
  | cancel(Fault)
  | set_closed(Fault, Bool)
  | offer(Flat, first: Hour, last: Hour, Entry)
  | take_back(Flat, Hour)
  | move_out(Flat)
  | ask(Fault, Hour, Hour?)
  | answer(Fault, Flat, is_second: Bool, Answer)
  | drop(Fault)
  | tick_or_untick(Fault, Flat)

// `is_history` is for one that's over even if the clock is set back. `said` has the ways in that
// yeses to its asked time gave, and `lent` its hours that a flat had on offer until it lent the
// key.
pub data PlainVisit {
  fault: Fault,
  flats: List<Flat>,
  from: Int,
  to: Int,
  awaited: List<Flat>,
  is_off: Bool = false,
  is_history: Bool = false,
  said: Map<Flat, Entry> = Map(),
  lent: Set<(Flat, Int)> = Set(),
}

// The answers go by flat and starting hour.
pub data PlainRequest { number: Int, starts: List<Int>, answers: Map<(Flat, Int), Answer> = Map() }

// What a flat's diary says of an hour. `only_for` is the one visit that may use it, if any is.
pub data Mark { entry: Entry, only_for: Int? = none }

pub data Run { from: Int, to: Int, mark: Mark }

// `now` is the hour that has just struck, counting from the start of Wednesday.
pub data PlainHouse {
  now: Int,
  notices: Map<Flat, Int>,
  diary: Map<(Flat, Int), Mark> = Map(),
  visits: List<PlainVisit> = [],
  closed: Set<Fault> = Set(),
  empty: Set<Flat> = Set(),
  requests: Map<Fault, PlainRequest> = Map(),
  requests_so_far: Int = 0,
  edited_flats: Map<Fault, List<Flat>> = Map(),
}

pub fn PlainHouse.flats(self, fault: Fault) -> List<Flat> {
  @edited_flats.get(fault) else fault.first_flats()
}

// Returns whether the step is accepted. `seen` is the house as its sender's screen showed it.
pub fn PlainHouse.apply(edit self, step: Step, seen: PlainHouse) -> Bool {
  match step {
    :reserve(fault, hour) => @is_as_seen(fault, seen) and @reserve(fault, hour)
    :say_yes(fault, flat) => {
      index = @answerable(fault, flat, seen) else return false
      @visits[index].awaited.retain(other => other != flat)
      true
    }
    :withdraw(fault, flat) => {
      index = @answerable(fault, flat, seen) else return false
      @fill(flat, @visits[index].from, @visits[index].to, none)
    }
    :set_entry(fault, flat, entry) => {
      index = @answerable(fault, flat, seen) else return false
      if @way_in(flat, @visits[index]) != some(entry) { @switch(flat, index, entry) }
      true
    }
    :cancel(fault) => {
      index = @answerable(fault, none, seen) else return false
      @end_visit(index)
      true
    }
    :set_closed(fault, is_closed) => {
      if is_closed and @coming().any(it => it.fault == fault) { return false }
      if is_closed { @closed.add(fault) } else { _ = @closed.swap_remove(fault) }
      if is_closed { @end_visits(fault) }
      if is_closed { @requests.swap_remove(fault) }
      true
    }
    :offer(flat, first, last, entry) => {
      (from, to) = (min(first, last), max(first, last) + 1)
      not @empty.has(flat) and @now < to and @fill(flat, from, to, Mark { entry })
    }
    :take_back(flat, hour) => {
      run = seen.run_at(flat, hour) else return false
      is_as_seen = @runs(flat).has(run) and @shown_in(flat, run) == seen.shown_in(flat, run)
      is_as_seen and @fill(flat, run.from, run.to, none)
    }
    :move_out(flat) => {
      if @empty.has(flat) { return false }
      @empty.add(flat)
      @notices[flat] = max(@notice(flat), 24)
      for fault in Fault.all {
        if @flats(fault).has(flat) { @requests.swap_remove(fault) }
      }

      @fill(flat, 0, 24, none)
    }
    :ask(fault, first, second) => {
      starts: List<Int> = if second is some(hour) {
        [min(first, hour), max(first, hour)]
      } else {
        [first]
      }

      if starts is [one, other] and other - one < fault.hours { return false }
      if not @is_as_seen(fault, seen) or not starts.all(from => @is_free(fault, from)) {
        return false
      }

      @requests_so_far += 1
      @requests[fault] = PlainRequest { number: @requests_so_far, starts }
      true
    }
    :answer(fault, flat, is_second, answer) => @is_asking_as_seen(fault, seen)
      and @answer(fault, flat, if is_second { 1 } else { 0 }, answer)
    :drop(fault) => @is_asking_as_seen(fault, seen) and @requests.swap_remove(fault) is not none
    :tick_or_untick(fault, flat) =>
      @flats(fault) == seen.flats(fault) and @tick_or_untick(fault, flat)
  }
}

// An hour is only open to any visit afterwards if someone is home, and it was open until now or
// until the key was lent.
fn PlainHouse.switch(edit self, flat: Flat, index: Int, entry: Entry) {
  @visits[index].said.swap_remove(flat)
  for hour in @visits[index].from..@visits[index].to {
    was_open = @visits[index].lent.has((flat, hour)) or @is_open_to_any(flat, hour, hour + 1)
    @visits[index].lent.swap_remove((flat, hour))
    if was_open and entry is :key { @visits[index].lent.add((flat, hour)) }
    is_open = was_open and entry is :home
    @diary[(flat, hour)] = Mark { entry, only_for: if is_open { none } else { index } }
  }

  @tidy(flat)
}

fn PlainHouse.is_as_seen(self, fault: Fault, seen: PlainHouse) -> Bool {
  @count(fault) == seen.count(fault) and @flats(fault) == seen.flats(fault)
}

fn PlainHouse.tick_or_untick(edit self, fault: Fault, flat: Flat) -> Bool {
  flats = all_flats.filter(it => @flats(fault).has(it) != (it == flat))
  if @visits.find_where(it => it.fault == fault and @is_coming(it)) is some(index) {
    (from, to) = (@visits[index].from, @visits[index].to)
    is_busy = @coming().any(it => it.flats.has(flat) and it.from < to and from < it.to)
    if is_busy or not flats.has(flat) or not @has_notice(flat, from) { return false }
    if not @is_open_to_any(flat, from, to) { return false }
    @visits[index].flats = flats
    if @count(fault) > 1 { @visits[index].awaited.push(flat) }
  } else {
    @end_visits(fault)
  }

  @edited_flats[fault] = flats
  @requests.swap_remove(fault)
  true
}

fn PlainHouse.is_open_to_any(self, flat: Flat, from: Int, to: Int) -> Bool {
  is_for_one = @diary.any(
    ((own, hour), mark) => own == flat and from <= hour < to and mark.only_for is not none
  )
  not is_for_one and @entry(flat, from, to) is not none
}

fn PlainHouse.is_asking_as_seen(self, fault: Fault, seen: PlainHouse) -> Bool {
  @requests.has(fault) and @requests.get(fault)?.number == seen.requests.get(fault)?.number
}

fn PlainHouse.answer(edit self, fault: Fault, flat: Flat, index: Int, answer: Answer) -> Bool {
  from = copy (@requests[fault].starts.get(index) else return false)
  if @empty.has(flat) or not @flats(fault).has(flat) or not @has_notice(flat, from) { return false }
  @requests[fault].answers[(flat, from)] = answer
  if answer is :no {
    for hour in from..from + fault.hours { @decline(flat, hour) }
    @drop_yeses(flat, from, from + fault.hours)
  }

  @tidy(flat)
  true
}

// Only a visit that's in the hour already may use it. One with a yes needs nothing in the diary.
fn PlainHouse.decline(edit self, flat: Flat, hour: Int) {
  was = @diary.swap_remove((flat, hour))
  index = @visits.find_where(
    it => @is_coming(it) and it.flats.has(flat) and it.from <= hour < it.to
  ) else return
  @visits[index].lent.swap_remove((flat, hour))
  if was is some(mark) and not @visits[index].said.has(flat) {
    @diary[(flat, hour)] = Mark { ..mark, only_for: index }
  }
}

pub fn PlainHouse.has_notice(self, flat: Flat, from: Int) -> Bool { from - @now > @notice(flat) }

pub fn PlainHouse.could_reserve(self, fault: Fault, from: Int) -> Bool {
  var trial = copy self
  trial.reserve(fault, from)
}

// Whether the fault could have a new visit then, if every flat were willing.
fn PlainHouse.is_free(self, fault: Fault, from: Int) -> Bool {
  (to, flats) = (from + fault.hours, @flats(fault))
  if @closed.has(fault) or not flats.all(flat => @has_notice(flat, from)) { return false }
  for other in @coming() {
    if other.fault == fault {
      if other.from == from { return false }
    } else if other.from < to and from < other.to and other.flats.any(it => flats.has(it)) {
      return false
    }
  }

  true
}

fn PlainHouse.reserve(edit self, fault: Fault, from: Int) -> Bool {
  (to, flats) = (from + fault.hours, @flats(fault))
  if not @is_free(fault, from) { return false }
  var said = Map<Flat, Entry>()
  for flat in flats {
    match @requests.get(fault)?.answers.get((flat, from)) {
      some(:no) => return false
      some(:home) => said[flat] = :home
      some(:key) => said[flat] = :key
      none => if not @is_open_to_any(flat, from, to) { return false }
    }
  }

  awaited: List<Flat> = if @count(fault) == 0 {
    []
  } else {
    flats.filter(flat => not said.has(flat))
  }

  @end_visits(fault)
  @requests.swap_remove(fault)
  @visits.push(PlainVisit { fault, flats, from, to, awaited, said })
  true
}

fn PlainHouse.end_visits(edit self, fault: Fault) {
  for index in 0..@visits.size {
    if @visits[index].fault == fault { @end_visit(index) }
  }
}

fn PlainHouse.end_visit(edit self, index: Int) {
  if @is_ahead(@visits[index]) {
    @visits[index].is_off = true
  } else {
    @visits[index].is_history = true
  }

  @diary.retain((_, mark) => mark.only_for != some(index))
}

// Writes in a flat's diary, or rubs it out. Only rubbing out may cost the flat a visit.
fn PlainHouse.fill(edit self, flat: Flat, from: Int, to: Int, mark: Mark?) -> Bool {
  var next = copy self
  for edit visit in next.visits {
    if visit.is_off or visit.is_history or visit.to <= from or to <= visit.from { continue }
    if not visit.said.has(flat) or visit.said.get(flat) == mark?.entry { continue }
    visit.said.swap_remove(flat)
    if mark is none { continue }
    for hour in visit.from..visit.to { next.diary.swap_remove((flat, hour)) }
  }

  if mark is none { next.drop_yeses(flat, from, to) }
  for hour in from..to {
    if mark is some(written) {
      next.diary[(flat, hour)] = written
    } else {
      _ = next.diary.swap_remove((flat, hour))
    }
  }

  for index, visit in @visits {
    if visit.is_off or not visit.flats.has(flat) { continue }
    if next.way_in(flat, next.visits[index]) is not none { continue }
    if mark is not none and @is_coming(visit) { return false }
    if @is_coming(visit) { next.drop_yeses(flat, visit.from, visit.to) }
    next.end_visit(index)
  }

  next.tidy(flat)
  self = next
  true
}

fn PlainHouse.drop_yeses(edit self, flat: Flat, from: Int, to: Int) {
  for fault in @requests.keys() {
    @requests[fault].answers.retain(((own, start), answer) => {
      own != flat or answer is :no or to <= start or start + fault.hours <= from
    })
  }
}

fn PlainHouse.tidy(edit self, flat: Flat) {
  for run in @all_runs(flat) {
    if run.to <= @now { @throw_away(flat, run) }
  }
}

// An offer that's over is thrown away, unless a visit in it could come back. A visit that's only
// partly in it keeps its own hours.
fn PlainHouse.throw_away(edit self, flat: Flat, run: Run) {
  var held = Map<Int, Int>()  // each hour's visit
  for index, visit in @visits {
    if visit.is_off or visit.is_history or not visit.flats.has(flat) { continue }
    if run.from <= visit.from and visit.to <= run.to { return }
    if visit.said.has(flat) { continue }
    for hour in visit.from..visit.to { held[hour] = index }
  }

  for hour in run.from..run.to {
    if held.get(hour) is some(index) {
      @diary[(flat, hour)] = Mark { ..run.mark, only_for: index }
    } else {
      _ = @diary.swap_remove((flat, hour))
    }
  }
}

// The visit that a screen's button is for, if the flat may still answer. The landlord has no flat.
fn PlainHouse.answerable(self, fault: Fault, flat: Flat?, seen: PlainHouse) -> Int? {
  index = try seen.visits.find_last_where(it => it.fault == fault)
  if flat is some(own) and (@empty.has(own) or not @flats(fault).has(own)) { return none }
  if @is_coming(@visits[index]) { index } else { none }
}

fn PlainHouse.notice(self, flat: Flat) -> Int { @notices.get(flat) else 24 }
fn PlainHouse.count(self, fault: Fault) -> Int { @visits.count(it => it.fault == fault) }
fn PlainHouse.is_ahead(self, visit: PlainVisit) -> Bool { not visit.is_history and @now < visit.to }
fn PlainHouse.is_coming(self, visit: PlainVisit) -> Bool { not visit.is_off and @is_ahead(visit) }
pub fn PlainHouse.coming(self) -> List<PlainVisit> { @visits.filter(it => @is_coming(it)) }

pub fn PlainHouse.status(self, visit: PlainVisit) -> Status {
  match (visit.is_off, @is_ahead(visit), visit.awaited.is_empty()) {
    (true, _, _) => :called_off
    (_, true, true) => :confirmed
    (_, true, false) => :unconfirmed
    (_, false, true) => :over
    (_, false, false) => :missed
  }
}

pub fn PlainHouse.way_in(self, flat: Flat, visit: PlainVisit) -> Entry? {
  if visit.said.get(flat) is some(entry) { return entry }
  @entry(flat, visit.from, visit.to)
}

// The way in, if every one of these hours is offered with the same one.
fn PlainHouse.entry(self, flat: Flat, from: Int, to: Int) -> Entry? {
  first = try @diary.get((flat, from))?.entry
  for hour in from..to {
    if @diary.get((flat, hour))?.entry != some(first) { return none }
  }

  first
}

// The flat's offers that aren't over, and any hours that only a yes gives with their way in.
pub fn PlainHouse.runs(self, flat: Flat) -> List<Run> {
  var by_yes = PlainHouse { now: @now, notices: Map() }
  for index, visit in @visits {
    entry = visit.said.get(flat) else continue
    for hour in visit.from..visit.to {
      if @is_coming(visit) and @diary.get((flat, hour))?.entry != some(entry) {
        by_yes.diary[(flat, hour)] = Mark { entry, only_for: index }
      }
    }
  }

  (@all_runs(flat) + by_yes.all_runs(flat)).filter(run => @now < run.to).sorted_by(run => run.from)
}

fn PlainHouse.all_runs(self, flat: Flat) -> List<Run> {
  var runs = List<Run>(), from = 0
  for hour in 1..=24 {
    if @diary.get((flat, hour)) == @diary.get((flat, from)) { continue }
    if @diary.get((flat, from)) is some(mark) { runs.push(Run { from, to: hour, mark }) }

    from = hour
  }

  runs
}

fn PlainHouse.run_at(self, flat: Flat, hour: Int) -> Run? {
  copy @runs(flat).first_where(run => run.from <= hour < run.to)
}

fn PlainHouse.shown_in(self, flat: Flat, run: Run) -> Set<(Fault, Int, Status)> {
  inside = @coming().filter(it => it.flats.has(flat) and run.from < it.to and it.from < run.to)
  Set.of(inside.map(it => (it.fault, it.from, @status(it))))
}
