// The Crown's bulletin, beside the steward's advice: the charters and rebukes so far, and the fair
// that's being judged, or else the latest verdict.
import ../realm/fairs { Fair }
import ../realm/places { Place }
import ../realm/verdicts { Counts, Terms, charters_to_win, rebukes_to_lose }
import ./game

fn countdown(host: Place, fair: Fair) -> Text {
  seconds = fair.seconds.ceil().to_int_clamped()
  match fair.stage {
    :announced(_) => "{host.title}’s fair opens in {seconds} s"
    :open(_) => "{host.title}’s fair closes in {seconds} s"
    :quiet => "{host.title} awaits its verdict"
  }
}

// Until the verdict, too few visitors is only a count that's still rising.
view CountsAndTerms(counts: Counts, terms: Terms, is_final: Bool) {
  is_short = is_final and terms.finds_too_few_served(counts)
  is_over = terms.finds_too_many_waiting(counts)

  <span class.missed={is_short} class.met={not terms.finds_too_few_served(counts)}>
    if is_short { "Too few visitors: " } else { "Visitors served: " }
    "{counts.served} (at least {terms.least_served})"
  </span>
  <span class.missed={is_over} class.met={is_final and not is_over}>
    if is_final and is_over { "Too many waiting: " } else { "Kept waiting: " }
    "{counts.kept_waiting} (at most {terms.most_waiting})"
  </span>
}

pub view Bulletin() {
  live given = game.realm.court.verdicts

  <aside class="bulletin" aria-label="Royal charters">
    <div class="score">
      <span>"Charters "<b>"{@given.charters()}/{charters_to_win}"</b></span>
      <span>"Rebukes "<b>"{@given.rebukes()}/{rebukes_to_lose}"</b></span>
    </div>
    // A screen reader is told of a verdict, but not of every second and every sale.
    <div
      class="tidings"
      aria-live={if game.realm.court.hearing is none { "polite" } else { "off" }}
    >
      if game.realm.court.hearing is some(heard) {
        <b>{countdown(heard.host, game.realm.market.fair)}</b>
        <CountsAndTerms counts={heard.counts()} terms={@given.next_terms()} is_final={false}/>
      } else if game.realm.court.is_playing_on and @given.ending() is some(ending) {
        <p>"You have {ending.name} the game, and fairs are no longer judged."</p>
      } else if @given.all.last() is some(verdict) {
        <b>
          match verdict.ruling {
            :charter => "A charter for {verdict.town.title}!"
            :rebuke => "A rebuke for {verdict.town.title}"
          }
        </b>
        <CountsAndTerms
          counts={verdict.counts}
          terms={@given.terms_at(@given.all.size - 1)}
          is_final={true}
        />
      } else {
        <p>
          "Win seven charters before three rebukes. At each fair, serve many visitors and keep few waiting."
        </p>
      }
    </div>
  </aside>
}
