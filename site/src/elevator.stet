// The elevator's movements: its needle, its doors and what's behind them.
import ./chime
import ./rules/stop { Stop }
import ./session

const travel_time = 1400ms
const slide_time = 400ms

// A longer gap between frames means that the tab was hidden.
const longest_frame_ms = 100.0

// The floor that the needle points to, where the lobby is 0.
pub var needle = 0.0

// This goes from 0 when the doors are shut to 1 when they're fully open.
pub var opening = 1.0

// The kitchen that's behind the doors, only while they show it.
pub var showing: Stop? = none

pub var is_in_lobby = true

pub fn return_to_lobby() {
  session.start_new_ride()
  @needle = 0.0
  @opening = 1.0
  @is_in_lobby = true
}

pub action visit_next_floor() {
  skip if running

  stop = copy session.current.next_glimpse() else return
  chime.prepare()
  if @is_in_lobby {
    await shut_doors()
    @is_in_lobby = false
  }

  from = @needle
  await glide(travel_time, part => @needle = from + ease(part))
  chime.ring()
  session.start_glimpse()
  @showing = stop
  await glide(slide_time, part => @opening = ease(part))
  await glide(session.current.doors.time, _ => {})
  await shut_doors()
  @showing = none
  session.finish_glimpse()
}

fn shut_doors() { await glide(slide_time, part => @opening = 1.0 - ease(part)) }

// Calls `step` at each frame with how much of `time` has passed, ending with exactly 1. Counting
// frames, where a timer would run on, keeps a glimpse from being spent on a hidden tab.
fn glide(time: Duration, step: fn(F64)) {
  total = F64(time.ms())
  var passed = 0.0, last_frame = await Window.next_frame()
  while passed < total {
    now = await Window.next_frame()
    passed = min(passed + min(now - last_frame, longest_frame_ms), total)
    last_frame = now
    step(passed / total)
  }
}

fn ease(part: F64) -> F64 { part * part * (3.0 - 2.0 * part) }
