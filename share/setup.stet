// What a maker says about a production day. A form shows the message that follows each `where`.
import time { TimeOfDay }

const minutes_in_a_day = 24 * 60

pub type Minutes = Int where 1 <= it <= minutes_in_a_day, "Enter from 1 to 1,440 minutes."
pub type BatchSize = Int where 1 <= it <= 999, "Enter from 1 to 999 tubs."

pub data Setup {
  starts_at: TimeOfDay,
  minutes: Minutes,
  tubs_per_batch: BatchSize,
  batch_minutes: Minutes,
  wash_minutes: Minutes,
}
  where starts_at.hour * 60 + starts_at.minute + minutes <= minutes_in_a_day,
    "The day has to end by midnight."
