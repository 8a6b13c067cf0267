// The fairgoers of one fair: those who set out to buy in the host town while it was open.
import json { Json }
import ./folk { Doing, Person }
import ./market { Errand, Market }
import ./places { Place }
import ./verdicts { Counts }

pub type Outcome = pending | served | unserved

pub data Trip {
  customer: Size,
  is_visitor: Bool,
  has_queued: Bool = false,
  outcome: Outcome = :pending,
}

pub type Attendance { pub readonly host: Place, pub readonly trips: List<Trip> = [] }

pub Attendance is Json

pub fn Attendance.new(host: Place) -> Attendance { Attendance { host } }

// Each trip is someone's, and one that's pending is the errand that they're on.
pub fn Attendance.is_sound(self, people: [Person], market: Market) -> Bool {
  for number, trip in @trips {
    goer = people.first_where(person => person.purse == trip.customer) else return false
    if trip.is_visitor != (goer.home != @host) { return false }
    if trip.outcome != :pending { continue }
    :going(errand) | :queueing(errand) = goer.doing else return false
    if not @is_for(errand, market) or @pending_trip_of(trip.customer) != number { return false }
    if trip.has_queued != (goer.doing is :queueing(_)) { return false }
  }

  true
}

// These count trips, so no trip can add more than one to either.
pub fn Attendance.counts(self) -> Counts {
  claim max(result.served, result.kept_waiting) <= @trips.size
  claim result.served
    == @trips.filter(trip => trip.is_visitor).count(trip => trip.outcome == :served)
  claim result.kept_waiting == @trips.filter(trip => trip.has_queued).size

  Counts {
    served: @trips.count(trip => trip.is_visitor and trip.outcome == :served),
    kept_waiting: @trips.count(trip => trip.has_queued),
  }
}

pub fn Attendance.has_pending_trips(self) -> Bool { @trips.any(trip => trip.outcome == :pending) }

// Follows one person's step, given what they were doing before it and the market after it.
pub fn Attendance.watch(edit self, was: Doing, now: Doing, market: Market) {
  claim @host == old @host

  // A trip is added exactly when someone sets out to buy in the host town while its fair is open.
  claim if was is :resting and now is :going(errand) and is_to_the_fair(errand, @host, market) {
    @trips == old @trips + [Trip { customer: errand.customer, is_visitor: errand.home != @host }]
  } else {
    @trips.size == old @trips.size
  }

  // The trip that this person is on keeps up with them, and no other changes.
  claim every number, trip in old @trips {
    @trips[number]
      == if was is :going(errand) | :queueing(errand) and is_current(old @trips, number, errand) {
        Trip {
          ..trip,
          has_queued: trip.has_queued or (was is :going(_) and now is :queueing(_)),
          outcome: if now is :lingering { outcome_of(errand, market) } else { :pending },
        }
      } else {
        trip
      }
  }

  match (was, now) {
    (:resting, :going(errand)) => if market.fair.stage == :open(@host) and @is_for(errand, market) {
      @trips.push(Trip { customer: errand.customer, is_visitor: errand.home != @host })
    }
    (:going(errand), :queueing(_)) => if @pending_trip_of(errand.customer) is some(number) {
      @trips[number].has_queued = true
    }
    (:going(errand) | :queueing(errand), :lingering) => {
      number = @pending_trip_of(errand.customer) else return
      is_sold = market.news.any(news => news is :sold(sale, _) and sale.errand == errand)
      @trips[number].outcome = if is_sold { :served } else { :unserved }
    }
    else => {}
  }
}

spec fn is_to_the_fair(errand: Errand, host: Place, market: Market) -> Bool {
  market.fair.stage == :open(host)
    and market.stalls.get(errand.stall)?.town == host
    and not errand.is_selling
}

// It's the first of the customer's trips that's still pending. In play there's only ever one.
spec fn is_current(trips: [Trip], number: Int, errand: Errand) -> Bool {
  0 <= number < trips.size and every k in 0..=number {
    (trips[k].customer == errand.customer and trips[k].outcome == :pending) == (k == number)
  }
}

spec fn outcome_of(errand: Errand, market: Market) -> Outcome {
  is_sold = any news in market.news { news is :sold(sale, _) and sale.errand == errand }
  if is_sold { :served } else { :unserved }
}

// Whether the errand is to buy in the host town.
fn Attendance.is_for(self, errand: Errand, market: Market) -> Bool {
  not errand.is_selling and market.stalls[errand.stall].town == @host
}

fn Attendance.pending_trip_of(self, customer: Size) -> Size? {
  @trips.find_where(trip => trip.customer == customer and trip.outcome == :pending)
}
