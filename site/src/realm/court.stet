// The Crown's court, which follows each fair from its announcement to its verdict. It only reads
// the market and the townsfolk, so judging can't change their trade.
import json { Json }
import random { Rng }
import ./attendance { Attendance }
import ./fairs { Fair }
import ./folk { Doing, Person }
import ./market { Market }
import ./roads { Roads }
import ./verdicts { Ending, Verdicts }

// `hearing` is the fair that's being judged, if any.
pub type Court {
  pub readonly verdicts: Verdicts = Verdicts(),
  pub readonly hearing: Attendance? = none,
  pub readonly is_playing_on: Bool = false,
}
  claim if @is_playing_on { @verdicts.ending() is not none }
  claim if @hearing is some(heard) { @verdicts.may_judge(heard.host) }

pub Court is Json

pub fn Court.new() -> Court { Court {} }

// The fair that's being judged is the market's own, and its verdict isn't overdue.
pub fn Court.is_sound(self, people: [Person], market: Market) -> Bool {
  heard = @hearing else return true
  is_current = match market.fair.stage {
    :announced(town) => town == heard.host and heard.trips.is_empty()
    :open(town) => town == heard.host
    :quiet => heard.has_pending_trips() and not market.fair.is_past_judging_in(0)
  }

  is_current and heard.is_sound(people, market)
}

pub fn Court.unanswered_ending(self) -> Ending? {
  if @is_playing_on { none } else { @verdicts.ending() }
}

pub fn Court.play_on(edit self) { @is_playing_on = @verdicts.ending() is not none }

// Moves the fair on. A verdict that's overdue comes first, so that nothing later counts.
pub fn Court.step(edit self, seconds: F32, edit fair: Fair, roads: Roads, edit rng: Rng) {
  spec was_between_fairs = old fair.stage == :quiet
  spec is_overdue = (old fair).is_past_judging_in(seconds)

  claim if is_overdue { @has_ruled_on(old self) } else { @verdicts == old @verdicts }

  // Each fair that's announced before the game is decided gets a hearing, which starts with no
  // trips. It never takes the place of one that has had no verdict.
  claim if was_between_fairs and fair.stage != :quiet { is_overdue }
  claim if was_between_fairs and fair.stage is :announced(host) and @verdicts.ending() is none {
    @hearing is some(heard) and heard.host == host and heard.trips.is_empty()
  } else {
    @hearing == if is_overdue { none } else { old @hearing }
  }

  was_quiet = fair.stage == :quiet
  if fair.is_past_judging_in(seconds) { @give_verdict() }
  fair.step(seconds, roads, @verdicts, edit rng)
  if was_quiet and fair.stage is :announced(host) and @verdicts.ending() is none {
    @hearing = Attendance(host)
  }
}

pub fn Court.watch(edit self, was: Doing, now: Doing, market: Market) {
  claim @verdicts == old @verdicts and @hearing?.host == (old @hearing)?.host

  if edit @hearing is some(heard) { heard.watch(was, now, market) }
}

// Gives the verdict if the fair has closed, and its last fairgoer has been served or given up.
pub fn Court.conclude(edit self, fair: Fair) {
  spec is_over = fair.stage == :quiet
    and old @hearing is some(heard)
    and every trip in heard.trips { trip.outcome != :pending }
  claim if is_over { @has_ruled_on(old self) and @hearing is none } else { self == old self }

  if fair.stage == :quiet and @hearing?.has_pending_trips() == false { @give_verdict() }
}

fn Court.give_verdict(edit self) {
  if @hearing.take() is some(heard) { @verdicts.judge(heard.host, heard.counts()) }
}

// The fair that was being judged has had exactly one verdict, on its own counts. If there was no
// such fair, there's no new verdict.
spec fn Court.has_ruled_on(self, before: Court) -> Bool {
  heard = before.hearing else return @verdicts == before.verdicts
  @verdicts.has_just_judged(before.verdicts, heard.host, heard.counts())
}
