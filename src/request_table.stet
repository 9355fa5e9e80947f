// Finding requests in the State, and ending them.
part of state

// The requests whose repairs need this flat, by their repair's id.
pub fn State.requests_to(self, flat: Flat) -> Map<Text, Request> {
  claim every id: Text {
    result.has(id)
      == (@requests.row(id) is not none and @repairs.row(id) is some(it) and it.job.flats.has(flat))
  }

  var requests = @requests.all().to_map()
  requests.retain((id, _) => @repairs.get(id) is some(repair) and repair.job.flats.has(flat))
  requests
}

// The id of the repair's request, if that asks about this time.
pub fn State.request_about(self, repair_id: Str, period: Period) -> Text? {
  request = try @requests.get(repair_id)
  if request.times.has(period) { request.id } else { none }
}

// Whether it's from a request that hasn't ended.
pub fn State.is_asking(self, question: Question) -> Bool {
  @request_about(question.repair_id, question.period) == question.request_id
}

// The asked times that became visits, and that aren't off or over for good.
pub fn State.reserved_questions(self) -> List<Question> {
  claim every id: Text {
    if @visits.row(id) is some(visit) and visit.can_stand() and visit.question() is some(question) {
      result.has(question)
    }
  }

  @visits.all().values().filter(visit => visit.can_stand()).filter_map(visit => visit.question())
}

pub fn State.has_asked_time_to_come(self, now: Moment) -> Bool {
  // The rule and the code both call this, so only this claim would notice a mistake in it.
  claim result == any id: Text {
    @requests.row(id) is some(request) and not request.has_passed(now)
  }

  @requests.all().to_map().any((_, request) => not request.has_passed(now))
}

pub fn State.end_requests_to(edit self, flat: Flat) {
  claim identical(self, State { ..old self, requests: @requests })
  claim @requests.has_same_origin(old @requests)
  claim every id: Text {
    if @repairs.row(id) is some(repair) and repair.job.flats.has(flat) {
      @requests.row(id) is none
    } else {
      @requests.row(id) == (old @requests).row(id)
    }
  }

  ended = @requests_to(flat)
  for id, _ in ended {
    invariant @requests.has_same_origin(old @requests)
    invariant every key: Text {
      if ended.has(key) and not _rest.has(key) {
        @requests.row(key) is none
      } else {
        @requests.row(key) == (old @requests).row(key)
      }
    }

    @requests.remove(id)
  }
}
