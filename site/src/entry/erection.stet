// What's typed to record that a girder has gone up.
import time { Date }
import ../notation
import ../rules/decisions
import ../rules/project { Refusal }
import ../rules/records { Records }
import ../rules/survey

pub fn proposal(
  before: Records,
  span: Size,
  mark: Str,
  shift: Str,
  date: Date?,
  today: Date,
) -> Records {
  require span < before.spans.size
  claim succeeds
    == (not mark.is_empty()
      and before.girders.has(mark)
      and notation.read_shift(shift.trim()) is not none
      and date is some(day)
      and day <= today)

  // The girder, the shift and the day are those that were entered.
  claim if succeeds {
    result.spans.size == before.spans.size
      and notation.read_shift(shift.trim()) is some(entered)
      and survey.is_erected_at(result, span, mark, entered)
      and result.spans[span].date == date
  }

  if mark.is_empty() {
    fail Refusal { reason: "Choose the girder that was erected." }
  }

  day = date else fail Refusal { reason: "Give the day on which it was erected." }
  built = notation.read_shift(shift.trim())
    else fail Refusal { reason: "The shift has to be whole millimetres, from −500 to 500." }
  var records = copy before
  decisions.erect(edit records, span, mark, built, day, today)
  records
}
