// The Crown's court, which follows each fair from its announcement to its verdict. It only reads
// the market and the townsfolk, so judging can't change their trade.
import json { Json }
import random { Rng }
import ./attendance { Attendance }
import ./fairs { Fair }
import ./folk { Doing, Person }
import ./market { Market }
import ./roads { Roads }
import ./verdicts { Ending, Verdicts }

// `hearing` is the fair that's being judged, if any.
pub type Court {
  pub readonly verdicts: Verdicts = Verdicts(),
  pub readonly hearing: Attendance? = none,
  pub readonly is_playing_on: Bool = false,
}
  claim if @is_playing_on { @verdicts.ending() is not none }
  claim if @hearing is some(heard) { @verdicts.may_judge(heard.host) }

pub Court is Json

pub fn Court.new() -> Court { Court {} }

// The fair that's being judged is the market's own, and its verdict isn't overdue.
pub fn Court.is_sound(self, people: [Person], market: Market) -> Bool {
  heard = @hearing else return true
  is_current = match market.fair.stage {
    :announced(town) => town == heard.host and heard.trips.is_empty()
    :open(town) => town == heard.host
    :quiet => heard.has_pending_trips() and not market.fair.is_past_judging_in(0)
  }

  is_current and heard.is_sound(people, market)
}

pub fn Court.unanswered_ending(self) -> Ending? {
  if @is_playing_on { none } else { @verdicts.ending() }
}

pub fn Court.play_on(edit self) { @is_playing_on = @verdicts.ending() is not none }

// Moves the fair on. A verdict that's overdue comes first, so that nothing later counts.
pub fn Court.step(edit self, seconds: F32, edit fair: Fair, roads: Roads, edit rng: Rng) {
  was_quiet = fair.stage == :quiet
  if fair.is_past_judging_in(seconds) { @give_verdict() }
  fair.step(seconds, roads, @verdicts, edit rng)
  if was_quiet and fair.stage is :announced(host) and @verdicts.ending() is none {
    @hearing = Attendance(host)
  }
}

pub fn Court.watch(edit self, was: Doing, now: Doing, market: Market) {
  if edit @hearing is some(heard) { heard.watch(was, now, market) }
}

// Gives the verdict if the fair has closed, and its last fairgoer has been served or given up.
pub fn Court.conclude(edit self, fair: Fair) {
  if fair.stage == :quiet and @hearing?.has_pending_trips() == false { @give_verdict() }
}

fn Court.give_verdict(edit self) {
  if @hearing.take() is some(heard) { @verdicts.judge(heard.host, heard.counts()) }
}
