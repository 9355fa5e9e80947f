// A week of offers. Each day has a lane for each flat, with the hours running across it.
import icons { Icon }
import time
import ../../share/entry { Entry }
import ../../share/flat { Flat }
import ../../share/house { House }
import ../../share/slot { Slot, day_begins, day_ends, step }
import ../../src/calendar { BookedTime, Lane, Week }

// If `is_editable`, dragging along a lane picks a slot. Each of `fits` gets a green bar.
pub view WeekChart(
  week: Week,
  house: House,
  fits: List<Slot> = [],
  is_editable: Bool = false,
  on.pick: Slot,
) {
  <div class="week" class.editable={is_editable}>
    <div class="hours" aria-hidden="true">
      for hour in day_begins / 60..=day_ends / 60 {
        <span style.left="{percent(hour * 60)}%">{hour.zero_pad(2)}</span>
      }
    </div>
    for day in week.days {
      <div class="day" class.today={day.date == week.today} data-day="{day.date}">
        <p class="date">
          <b>
            if day.date == week.today { "Today" } else { {slot.weekday_text(day.date)} }
          </b>
          " {day.date.day} {slot.month_text(day.date)}"
        </p>
        <div class="lanes">
          for lane in day.lanes {
            <FlatLane
              day={day.date}
              lane={lane}
              house={house}
              is_editable={is_editable}
              on.pick={on.pick(value)}
            />
          }
          if fits.any(fit => fit.day == day.date) {
            <div class="fits">
              for fit in fits if fit.day == day.date key fit.from {
                <Bar class="fit" at={fit} data-tip="{fit.hours_text()} suits every flat">
                  <Icon name={icons.check}/>
                  <span>{fit.hours_text()}</span>
                </Bar>
              }
            </div>
          }
          if day.date == week.today and week.minutes_now > day_begins {
            <div class="past" style.width="{percent(min(week.minutes_now, day_ends))}%"></div>
          }
        </div>
      </div>
    }
  </div>
}

view FlatLane(day: time.Date, lane: Lane, house: House, is_editable: Bool, on.pick: Slot) {
  // The half hours where a drag began and where it is now.
  var drag: (Int, Int)? = none
  live dragged =
    @drag.map(((first, last)) => Slot { day, from: min(first, last), to: max(first, last) + step })

  <div
    class="lane flat-{lane.flat}"
    role="group"
    aria-label="{house.flat_name(lane.flat)}, {slot.day_text(day)}"
    data-flat="{lane.flat}"
    on.pointerdown={
      if is_editable and event.button == 0 {
        @drag = (half_hour_under(event), half_hour_under(event))
      }
    }
    on.pointermove={if @drag is some((first, _)) { @drag = (first, half_hour_under(event)) }}
    on.pointerup={
      if @dragged is some(picked) { on.pick(picked) }
      @drag = none
    }
    on.pointercancel={@drag = none}
  >
    for offer in lane.offers key (offer.slot.from, offer.entry.name) {
      way_in = offer.entry.text(offer.is_for_one_visit)
      <Bar
        class="offer by-{offer.entry.name}"
        at={offer.slot}
        data-tip="{offer.slot.hours_text()}, {way_in}"
      >
        <EntryIcon entry={offer.entry}/>
        <span class.sr-only={not offer.visits.is_empty()}>{offer.slot.hours_text()}</span>
        <span class="sr-only">", {way_in}"</span>
      </Bar>
    }
    for visit in visits_in(lane) key visit.slot.from { <VisitBar visit={visit}/> }
    if @dragged is some(picked) {
      <Bar class="dragged" at={picked}><span>{picked.hours_text()}</span></Bar>
    }
  </div>
}

// A visit that has a lent key or a yes may be in several offers.
fn visits_in(lane: Lane) -> List<BookedTime> {
  var visits = List<BookedTime>()
  for visit in lane.offers.flat_map(offer => copy offer.visits) {
    if not visits.has(visit) { visits.push(visit) }
  }

  visits
}

view VisitBar(visit: BookedTime) {
  live status = if visit.is_confirmed { "confirmed" } else { "not confirmed yet" }

  <Bar
    class="booked"
    class.unconfirmed={not visit.is_confirmed}
    at={visit.slot}
    data-tip="{visit.title}, {visit.slot.hours_text()}, {@status}"
  >
    <Icon name={icons.wrench}/>
    <span>{visit.title}</span>
  </Bar>
}

view Bar(at: Slot, children: view(), ...div) {
  <div class="bar" style.left="{percent(at.from)}%" style.right="{100.0 - percent(at.to)}%" ...>
    children()
  </div>
}

// How far across a lane this time of day is.
fn percent(minutes: Int) -> F64 {
  F64(minutes - day_begins) * 100.0 / F64(day_ends - day_begins)
}

fn half_hour_under(pointer: PointerEvent) -> Int {
  count = (day_ends - day_begins) / step
  day_begins + step * (pointer.x / pointer.width * F64(count)).floor().to_int_clamped(0, count - 1)
}

pub view EntryIcon(entry: Entry) {
  <Icon name={if entry is :home { icons.house } else { icons.key_round }}/>
}

// Says which flat each lane is, and what the bars mean.
pub view Legend(flats: List<Flat>, house: House, has_fits: Bool = false) {
  <ul class="legend">
    if flats.size > 1 {
      for flat in flats {
        <li class="flat-{flat}"><i class="swatch door">"{flat}"</i>{house.flat_name(flat)}</li>
      }
    }
    <li><i class="swatch offer by-home"></i>"Someone's home"</li>
    <li><i class="swatch offer by-key"></i>"Use the key"</li>
    <li><i class="swatch booked"></i>"Visit"</li>
    <li><i class="swatch booked unconfirmed"></i>"Not confirmed yet"</li>
    if has_fits { <li><i class="swatch fit"></i>"Suits every flat"</li> }
  </ul>
}

// The week's dates, between buttons that go to the weeks on either side.
pub view WeekPicker(week: Week, on.turn: time.Date) {
  <div class="row week-picker">
    <button
      class="icon"
      aria-label="Earlier week"
      disabled={week.earlier is none}
      on.click={if week.earlier is some(day) { on.turn(day) }}
    >
      <Icon name={icons.chevron_left}/>
    </button>
    <button
      class="icon"
      aria-label="Later week"
      disabled={week.later is none}
      on.click={if week.later is some(day) { on.turn(day) }}
    >
      <Icon name={icons.chevron_right}/>
    </button>
    <h3>"{slot.day_text(week.days[0].date)} to {slot.day_text(week.days[6].date)}"</h3>
  </div>
}
