// The landlord's request that a repair's flats answer about some times, and their answers.
//
// A flat's answers are saved with its offers, and only its own tenants change them. Each names the
// request that it's for, so there's nothing to undo when that ends. From then on it only counts for
// a visit that was reserved on it, and any other is thrown away at the flat's next change.
import ../share/answer { Answer }
import ./periods { Period }

// Its times never change. Asking again makes another request, with a new id.
pub data Request { id: Text, times: List<Period> }

pub fn Request.has_passed(self, now: Moment) -> Bool {
  claim result == every period in @times { period.end <= now }

  @times.all(period => period.end <= now)
}

// One time of one request.
pub data Question { repair_id: Text, request_id: Text, period: Period }

pub data Reply { answer: Answer, by: Text, at: Moment }
pub type Replies = Map<Question, Reply>

// What a flat's `replies` say about one of this request's times.
pub fn Request.answer(self, replies: Replies, repair_id: Str, period: Period) -> Answer? {
  replies.get(Question { repair_id, request_id: @id, period })?.answer
}
