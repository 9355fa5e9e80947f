// The words of the mails about repairs, visits, requests and flats.
import ../share/flat { Flat }
import ../share/house { House }
import ../share/job { Job, length_text }
import ../share/notice_hours { NoticeHours, notice_text }
import ./progress { Progress }
import ./request_cards { RequestCard }
import ./visit_card { VisitCard, WayIn }

pub data Letter { subject: Text, text: Text }

pub fn about_repair(house: House, job: Job) -> Letter {
  request = "It takes {length_text(job.minutes)}. Please offer some times when someone may come in."
  Letter {
    subject: "Times wanted: {one_line(job.title)}",
    text: paragraphs([describe(house, job), request]),
  }
}

// `others` has the visits that the reader's flat has in its hours, if it's off.
pub data VisitFacts { card: VisitCard, others: List<VisitCard> = [] }

pub fn about_visit(house: House, visit: VisitFacts) -> Letter {
  Letter { subject: visit.subject(visit.card.status.label()), text: visit.describe(house) }
}

// If it was held up until the visit was off or over, it says that in place of the details.
pub fn about_new_details(house: House, visit: VisitFacts) -> Letter {
  Letter {
    subject: visit.subject("Details changed"),
    text: paragraphs([details_changed(visit.card), visit.describe(house)]),
  }
}

// This is for the flats that the visit needed already.
pub fn about_added_flats(
  house: House,
  visit: VisitFacts,
  flats: [Flat],
  has_new_details: Bool,
) -> Letter {
  added = house.were_added(flats)
  Letter {
    subject: visit.subject(added),
    text: paragraphs([
      "{added} to this visit. That doesn't change its time, your way in or any yes of yours.",
      if has_new_details { details_changed(visit.card) } else { "" },
      visit.describe(house, is_time_new: false),
    ]),
  }
}

// The warning comes early, since an inbox may cut a subject short.
fn VisitFacts.subject(self, heading: Str) -> Text {
  warning = if @others.is_empty() { "" } else { " (but there's another visit)" }
  one_line("{heading}{warning}: {@card.job.title}, {@card.slot.text()}")
}

fn details_changed(card: VisitCard) -> Text {
  var news = "The details of this visit have changed."
  if card.status.is_standing() {
    if card.job.worker.is_blank() { news.add(" Your landlord hasn't said who's coming.") }
    if card.job.note.is_blank() { news.add(" There's no note.") }
  }

  news
}

fn VisitFacts.describe(self, house: House, is_time_new: Bool = true) -> Text {
  VisitFacts { card, others } = self
  news: Text = match card.status {
    :confirmed => "This visit is confirmed. A tenant can withdraw until it's over."
    :unconfirmed if is_time_new =>
      "This is a new time. Nobody may come in until every flat has said yes to it."
    :unconfirmed => "Nobody may come in until every flat has said yes to it."
    :called_off if others.is_empty() => "This visit is off, so nobody may come in. {card.why_off}"
    :called_off => "This visit is off. {card.why_off}\n\n{describe_others(house, others)}"
    :over | :missed => "This visit's time has passed."
  }

  paragraphs(["{card.slot.text()}\n{describe(house, card.job)}", news, ways_in_lines(house, card)])
}

fn describe_others(house: House, others: [VisitCard]) -> Text {
  what = if others.size == 1 { "another visit" } else { "other visits" }
  visits = others.map(it => {
    Text("{it.status.label()}: {it.job.title}, {it.slot.text()}\n{ways_in_lines(house, it)}")
  })

  "But your flat has {what} in those hours:\n\n{paragraphs(visits)}"
}

pub fn about_request(house: House, card: RequestCard) -> Letter {
  Letter {
    subject: "Please answer: {one_line(card.job.title)}",
    text: paragraphs([
      describe(house, card.job),
      "Your landlord asks whether someone may come in at these times. None is reserved yet.",
      card.times.map(it => it.slot.text()).join("\n"),
    ]),
  }
}

// If it was held up, the answers may have changed again.
pub fn about_answers(house: House, job: Job, request: Progress) -> Letter {
  ready = request.times.filter(it => it.is_ready).map(it => it.slot.text()).join("\n")
  (heading, news): (Text, Text) = if not ready.is_empty() {
    ("Ready to reserve", "These times are ready. Notice counts from when you reserve one.")
  } else if request.has_only_noes() {
    ("Every time has a no", "Every time that you asked about has a no.")
  } else {
    ("Answers changed", "A flat has answered, but things have changed since, and no time is ready.")
  }

  Letter {
    subject: "{heading}: {one_line(job.title)}",
    text: paragraphs([describe(house, job), news, ready]),
  }
}

// It gives no reason, which might be a neighbour's business.
pub fn about_ended_request(title: Str, times: [Text]) -> Letter {
  Letter {
    subject: "No longer asked: {one_line(title)}",
    text: paragraphs([
      "The request about these times for {title} has ended, and your answers no longer count.",
      times.join("\n"),
    ]),
  }
}

pub fn about_invitation(house: House, flat: Flat, name: Str, email: Str) -> Letter {
  place = one_line(house.flat_name(flat))
  Letter {
    subject: "{one_line(name)} has been invited to {place}",
    text: paragraphs([
      "Your landlord has invited {one_line(name)} ({email}) to {place}.",
      "Once they've joined, this person will be able to offer times and allow the key for your flat.",
    ]),
  }
}

// Mails that are held up can arrive in any order, so it also gives the `current` notice.
pub fn about_notice(
  house: House,
  flat: Flat,
  from: NoticeHours,
  to: NoticeHours,
  current: NoticeHours,
) -> Letter {
  place = one_line(house.flat_name(flat))
  Letter {
    subject: "Notice changed: {place}",
    text: paragraphs([
      "The notice for visits to {place} went from {notice_text(from)} to {notice_text(to)}.",
      if current == to {
        ""
      } else {
        "It has changed again since, and is now {notice_text(current)}."
      },
    ]),
  }
}

fn describe(house: House, job: Job) -> Text {
  var lines: List<Text> = [
    "{job.title} ({job.flats.map(flat => house.flat_name(flat)).join(", ")})",
  ]
  if not job.worker.is_blank() { lines.push("Who's coming: {job.worker}") }
  if not job.note.is_blank() { lines.push(job.note) }
  lines.join("\n")
}

fn ways_in_lines(house: House, card: VisitCard) -> Text {
  card.ways_in.map(way_in => way_in_line(house, way_in)).join("\n")
}

fn way_in_line(house: House, way_in: WayIn) -> Text {
  answer = if way_in.is_awaited { "hasn't said yes yet" } else { way_in.entry.label() }
  "{house.flat_name(way_in.flat)}: {answer}"
}

fn paragraphs(texts: [Text]) -> Text { texts.filter(text => not text.is_empty()).join("\n\n") }

// A subject can't have a line break in it.
fn one_line(text: Str) -> Text { text.replace("\r", " ").replace("\n", " ") }
