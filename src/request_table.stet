// Finding requests in the State, and ending them.
part of state

// The requests whose repairs need this flat, by their repair's id.
pub fn State.requests_to(self, flat: Flat) -> Map<Text, Request> {
  claim every id: Text {
    result.has(id)
      == (@requests.row(id) is not none and @repairs.row(id) is some(it) and it.job.flats.has(flat))
  }

  var requests = @requests.all().to_map()
  requests.retain((id, _) => @repairs.get(id) is some(repair) and repair.job.flats.has(flat))
  requests
}

// Whether it's from a request that hasn't ended.
pub fn State.is_asking(self, question: Question) -> Bool {
  @requests.get(question.repair_id) is some(request)
    and request.id == question.request_id
    and request.times.has(question.period)
}

pub fn State.has_asked_time_to_come(self, now: Moment) -> Bool {
  // The rule and the code both call this, so only this claim would notice a mistake in it.
  claim result == any id: Text {
    @requests.row(id) is some(request) and not request.has_passed(now)
  }

  @requests.all().to_map().any((_, request) => not request.has_passed(now))
}

pub fn State.end_requests_to(edit self, flat: Flat) {
  claim identical(self, State { ..old self, requests: @requests })
  claim @requests.has_same_origin(old @requests)
  claim every id: Text {
    if @repairs.row(id) is some(repair) and repair.job.flats.has(flat) {
      @requests.row(id) is none
    } else {
      @requests.row(id) == (old @requests).row(id)
    }
  }

  ended = @requests_to(flat)
  for id, _ in ended {
    invariant @requests.has_same_origin(old @requests)
    invariant every key: Text {
      if ended.has(key) and not _rest.has(key) {
        @requests.row(key) is none
      } else {
        @requests.row(key) == (old @requests).row(key)
      }
    }

    @requests.remove(id)
  }
}
