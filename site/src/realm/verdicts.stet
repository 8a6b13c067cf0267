// The Crown's terms, and its verdicts on the fairs so far, which win or lose the game.
import json { Json }
import ./places { Place }

pub const charters_to_win = 7
pub const rebukes_to_lose = 3

pub data Counts { served: Size, kept_waiting: Size }

pub data Terms { least_served: Int, most_waiting: Int }

pub fn Terms.after(charters: Int) -> Terms {
  Terms { least_served: 25 + 5 * charters, most_waiting: 12 - 2 * charters }
}

pub fn Terms.finds_too_few_served(self, counts: Counts) -> Bool { counts.served < @least_served }

pub fn Terms.finds_too_many_waiting(self, counts: Counts) -> Bool {
  counts.kept_waiting > @most_waiting
}

pub type Ruling = charter | rebuke

pub data Verdict { town: Place, counts: Counts, ruling: Ruling }

pub type Ending = won | lost

// The oldest is first. A save is tested against these claims as it's read.
pub type Verdicts { pub readonly all: List<Verdict> = [] }
  // A game is decided within nine fairs, and is never both won and lost.
  claim @all.size <= 9
  claim number_of(@all, :charter) <= 7 and number_of(@all, :rebuke) <= 3
  // allow(slow-guard): the first claim is tested first, and keeps the list short.
  claim every k, verdict in @all { follows_from(verdict, @all[..k]) }
  // No verdict is ever changed or taken back.
  claim every method { @keeps(old self) }

pub Verdicts is Json

// It has all the verdicts that it had, and if those decided the game, it has no others.
pub spec fn Verdicts.keeps(self, before: Verdicts) -> Bool {
  @all.size >= before.all.size
    and @all[..before.all.size] == before.all
    and if before.ending() is not none { @all == before.all }
}

spec fn number_of(given: [Verdict], ruling: Ruling) -> Int {
  given.count(verdict => verdict.ruling == ruling)
}

// The claims spell out the terms for themselves, so that a slip can't hide in both places.
spec fn follows_from(verdict: Verdict, earlier: [Verdict]) -> Bool {
  (charters, counts) = (number_of(earlier, :charter), verdict.counts)
  charters < 7
    and number_of(earlier, :rebuke) < 3
    and verdict.town != :hoard
    and not earlier.any(other => other.town == verdict.town and other.ruling == :charter)
    and (verdict.ruling == :charter)
      == (counts.served >= 25 + 5 * charters and counts.kept_waiting <= 12 - 2 * charters)
}

pub fn Verdicts.new() -> Verdicts { Verdicts {} }

pub fn Verdicts.charters(self) -> Int { @all.count(verdict => verdict.ruling == :charter) }

pub fn Verdicts.rebukes(self) -> Int { @all.count(verdict => verdict.ruling == :rebuke) }

pub fn Verdicts.has_charter(self, town: Place) -> Bool {
  @all.any(verdict => verdict.town == town and verdict.ruling == :charter)
}

// The terms that the verdict at this position was given on.
pub fn Verdicts.terms_at(self, position: Size) -> Terms {
  Terms.after(@all[..position].count(verdict => verdict.ruling == :charter))
}

pub fn Verdicts.next_terms(self) -> Terms { Terms.after(@charters()) }

pub fn Verdicts.ending(self) -> Ending? {
  claim (result == :won) == (number_of(@all, :charter) == 7)
  claim (result == :lost) == (number_of(@all, :rebuke) == 3)
  claim if @all.size == 9 { result is not none }

  if @charters() == charters_to_win { return :won }
  if @rebukes() == rebukes_to_lose { :lost } else { none }
}

pub fn Verdicts.may_judge(self, town: Place) -> Bool {
  @ending() is none and town != :hoard and not @has_charter(town)
}

pub fn Verdicts.judge(edit self, town: Place, counts: Counts) {
  proved require @may_judge(town)
  claim @has_just_judged(old self, town, counts)

  terms = @next_terms()
  is_missed = terms.finds_too_few_served(counts) or terms.finds_too_many_waiting(counts)
  @all.push(Verdict { town, counts, ruling: if is_missed { :rebuke } else { :charter } })
}

// There's exactly one more verdict, which is on this town and these counts.
pub spec fn Verdicts.has_just_judged(self, before: Verdicts, town: Place, counts: Counts) -> Bool {
  any ruling: Ruling { @all == before.all + [Verdict { town, counts, ruling }] }
}

// There are as many towns as charters to win.
pub proof fn Verdicts.some_town_lacks_a_charter(self) {
  require @ending() is none
  claim any town in places.towns { not @has_charter(town) }

  each_charter_is_one_towns(@all)
  prove every town: Place { @has_charter(town) == (charters_of(town, @all) > 0) }
  prove any town in places.towns { charters_of(town, @all) == 0 }
}

spec fn charters_of(town: Place, given: [Verdict]) -> Int {
  given.count(verdict => verdict.town == town and verdict.ruling == :charter)
}

proof fn each_charter_is_one_towns(given: [Verdict]) {
  claim places.towns.sum(town => charters_of(town, given)) <= number_of(given, :charter)

  if given.size > 0 { each_charter_is_one_towns(given[..given.size - 1]) }
}
