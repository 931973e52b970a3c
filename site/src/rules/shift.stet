// When a shift is, and how its minutes read on a clock.
import json { Json }
import ./plan { ShiftMinutes }

const minutes_a_day = 1440

pub type MinuteOfDay = Int where 0 <= it < minutes_a_day

pub data Shift { starts_at: MinuteOfDay, minutes: ShiftMinutes }
pub Shift is Json

// The time of day, `minute` minutes into the shift.
pub fn Shift.clock(self, minute: Int) -> Text { time_of_day(@starts_at + minute) }

// How far into the shift a time of day is. It's none if that's outside the shift.
pub fn Shift.minute_at(self, time: MinuteOfDay) -> Int? {
  claim every minute in 0..@minutes {
    (result == minute) == ((@starts_at + minute) % minutes_a_day == time)
  }

  claim if result is some(minute) { 0 <= minute < @minutes }

  minute = (time - @starts_at).floor_mod(minutes_a_day)
  if minute < @minutes { minute } else { none }
}

pub fn Shift.span(self, start: Int, end: Int) -> Text { "{@clock(start)}–{@clock(end)}" }

pub fn Shift.hours(self) -> Text { @span(0, @minutes) }

pub fn Shift.next(self) -> Shift {
  Shift { ..self, starts_at: (@starts_at + @minutes) % minutes_a_day }
}

pub fn time_of_day(minute: Int) -> Text {
  wrapped = minute.floor_mod(minutes_a_day)
  "{(wrapped / 60).zero_pad(2)}:{(wrapped % 60).zero_pad(2)}"
}

test "a night shift's clock goes past midnight" {
  night = Shift { starts_at: 22 * 60, minutes: 480 }
  expect night.hours() == "22:00–06:00" and night.clock(125) == "00:05"
  expect night.minute_at(5) == 125 and night.minute_at(6 * 60) is none
  expect night.next().hours() == "06:00–14:00"
}
