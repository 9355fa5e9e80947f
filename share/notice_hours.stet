// How long before a visit a flat has to be told of it.
pub type NoticeHours = Int where 1 <= it <= 336, "Choose from 1 hour to 14 days."

pub const usual_notice: NoticeHours = 24

pub fn notice_text(hours: NoticeHours) -> Text {
  if hours > 48 and hours % 24 == 0 {
    "{hours / 24} days"
  } else {
    hours.with_noun("hour", "hours")
  }
}

expect [notice_text(1), notice_text(48), notice_text(72)] == ["1 hour", "48 hours", "3 days"]
