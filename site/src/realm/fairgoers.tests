// Who counts at a fair. These tests still the kingdom, and then send people out one at a time.
import shading
import ./court { Court }
import ./kingdom { Kingdom, is_same_game, rest, set_purse, set_renown, with_court, with_luck }
import ./market { News }
import ./places { Place }
import ./roads { Road }
import ./setups { crossroads, play_for }
import ./verdicts { Counts }

// Nobody here sets out unbidden, so long as time passes by `tick`.
fn stilled(take kingdom: Kingdom) -> Kingdom {
  for k in 0..kingdom.folk.size { rest(edit kingdom, k, 999) }
  kingdom
}

fn Kingdom.tick(edit self) -> List<News> {
  were_out = @folk.map(person => person.doing != :resting)
  news = @step(0.1)
  for k, was_out in were_out {
    if was_out and @folk[k].doing == :resting { rest(edit self, k, 999) }
  }

  news
}

fn Kingdom.tick_until(edit self, is_done: fn(Kingdom) -> Bool) {
  for _ in 0..2000 {
    if is_done(self) { return }
    _ = @tick()
  }

  panic("that never happened")
}

// Takes one step, with whatever luck makes it come out as wanted.
fn Kingdom.tick_so_that(edit self, is_wanted: fn(Kingdom) -> Bool) {
  for seed in 0..2000 {
    var tried = with_luck(self, seed)
    _ = tried.tick()
    if is_wanted(tried) {
      self = tried
      return
    }
  }

  panic("no luck would do")
}

// A shopper has just a crown, and a seller has nothing, so each needs change from the stall.
fn Kingdom.send(edit self, goer: Size, stall: Size, is_selling: Bool = false) {
  set_purse(edit self, @folk[goer].purse, [0, 0, 0, 0, if is_selling { 0 } else { 1 }])
  rest(edit self, goer, 0)
  @tick_so_that(
    tried => tried.folk[goer].doing is :going(errand)
      and errand.stall == stall
      and errand.price % 100 != 0
  )
}

// Goes on until Highcrown's next fair is a second from opening.
fn Kingdom.await_highcrowns_fair(edit self) {
  @tick_until(now => now.market.fair.stage == :quiet and now.market.fair.seconds <= 0.1)
  @tick_so_that(tried => tried.market.fair.stage == :announced(:highcrown))
  @tick_until(now => now.market.fair.seconds <= 1)
}

fn Kingdom.await_the_fairs_last_second(edit self) {
  @tick_until(now => now.market.fair.stage is :open(_) and now.market.fair.seconds <= 1)
}

fn Kingdom.judged(self) -> List<(Place, Size, Size)> {
  @court.verdicts.all.map(given => (given.town, given.counts.served, given.counts.kept_waiting))
}

// Positions in `folk`, each of which is the first of its town.
const of_highcrown = 0
const of_applegarth = 96
const of_eelmarsh = 120

test "only a fair's own fairgoers count, each trip once, and the verdict comes with the last sale" {
  // Highcrown's first stall has change, its second gets some later, and its third never does.
  (ready, late, dry, in_applegarth) = (0, 1, 2, 12)
  var kingdom = stilled(crossroads(1))
  for stall in [late, dry, in_applegarth] { set_purse(edit kingdom, 1 + stall, [0, 0, 0, 0, 3]) }
  set_purse(edit kingdom, 1 + ready, [30, 20, 20, 10, 0])
  kingdom.await_highcrowns_fair()
  kingdom.send(of_applegarth + 1, late)
  kingdom.tick_until(now => now.market.fair.stage is :open(_))

  kingdom.send(of_applegarth, ready)
  kingdom.send(of_eelmarsh, late)
  kingdom.send(of_highcrown, dry)
  kingdom.send(of_highcrown + 1, ready)
  kingdom.send(of_highcrown + 2, in_applegarth)
  kingdom.send(of_eelmarsh + 1, late, is_selling: true)
  kingdom.tick_until(now => now.market.stalls[late].queue.size == 3)
  for _ in 0..42 { _ = kingdom.tick() }  // Each of them asks five more times.
  expect kingdom.market.queueing_in(:applegarth) == 1
  set_purse(edit kingdom, 1 + late, [30, 20, 20, 10, 3])

  kingdom.await_the_fairs_last_second()
  tally = kingdom.chronicle.tally(:highcrown)
  expect (tally.sold, tally.lost) == (5, 1)
  expect kingdom.court.hearing?.counts() == Counts { served: 2, kept_waiting: 2 }

  kingdom.send(of_applegarth, ready)
  kingdom.remove_road(:applegarth, :highcrown)
  while not kingdom.tick().any(news => news is :sold(_, _)) { expect kingdom.judged().is_empty() }

  expect kingdom.judged() == [(Place.highcrown, 3, 2)] and kingdom.court.hearing is none
}

// A second before Highcrown's fair closes, someone sets out for it by a road that goes this far
// west. This returns 30 seconds after the closing, just before the verdict.
fn with_a_straggler(west: F32, leagues: Int) -> Kingdom {
  var kingdom = stilled(Kingdom(1))
  set_renown(edit kingdom, 4000)
  kingdom.build_road(Road(:applegarth, :highcrown, [shading.vec2(west, 60)]))
  expect kingdom.roads.leagues() == leagues
  kingdom.await_highcrowns_fair()
  kingdom.await_the_fairs_last_second()
  kingdom.send(of_applegarth, 0)
  kingdom.tick_until(now => now.market.fair.stage == :quiet)
  for _ in 0..299 { _ = kingdom.tick() }
  expect kingdom.judged().is_empty()
  for _ in 0..2 { _ = kingdom.tick() }
  kingdom
}

test "the verdict waits 30 seconds for a fairgoer, whose later sale only earns its renown" {
  var kingdom = with_a_straggler(-38, 240)
  expect kingdom.judged() == [(Place.highcrown, 0, 0)]
  :going(errand) = kingdom.folk[of_applegarth].doing else panic("they have arrived")
  kingdom.tick_until(now => now.chronicle.renown == 4001)
  expect kingdom.chronicle.tally(:highcrown).latest[0].errand == errand
  expect [9, 27, 29, 96].has(errand.price)
  expect kingdom.judged() == [(Place.highcrown, 0, 0)] and kingdom.court.hearing is none
}

test "nor does a fairgoer count at the same town's next fair, even by queueing there" {
  var kingdom = with_a_straggler(-200, 560)
  set_purse(edit kingdom, 1, [0, 0, 0, 0, 3])
  kingdom.await_highcrowns_fair()
  kingdom.tick_until(now => now.market.queueing_in(:highcrown) == 1)
  set_purse(edit kingdom, 1, [30, 20, 20, 10, 3])
  kingdom.tick_until(now => now.chronicle.renown == 4001)
  expect kingdom.market.fair.stage == :open(:highcrown)
  kingdom.tick_until(now => now.market.fair.stage == :quiet)
  expect kingdom.judged() == [(Place.highcrown, 0, 0), (Place.highcrown, 0, 0)]
}

test "a judged fair has the same coins, sales and renown as one that isn't" {
  var judged = Kingdom.opening(each(1..=3))
  play_for(edit judged, 60)
  var unjudged = with_court(judged, Court())
  for _ in 0..100 * 10 { expect judged.step(0.1) == unjudged.step(0.1) }
  expect judged.judged().size == 1 and unjudged.judged().is_empty()
  expect is_same_game(judged, with_court(unjudged, judged.court))
}
