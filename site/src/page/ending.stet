// Says whether the game is won or lost, and lists its fairs, until the player answers.
import widgets/dialog
import ../realm/verdicts { Counts, Ending, Terms, Verdicts }
import ./game
import ./hand

// The ending opens in mid-play, when the next press may be meant for the map.
const answer_delay = 2s

fn terms_missed(terms: Terms, counts: Counts) -> Text {
  var missed = List<Text>()
  if terms.finds_too_few_served(counts) { missed.push("too few visitors") }
  if terms.finds_too_many_waiting(counts) { missed.push("too many waiting") }
  missed.join(" and ")
}

// In a short window the table scrolls, so the keyboard has to be able to reach it.
view JudgedFairs(given: Verdicts) {
  label = "The fairs that were judged"

  <div class="fairs" role="region" tabindex="0" aria-label={label}>
    <table aria-label={label}>
      <thead>
        <tr>
          <th scope="col">"Fair"</th>
          <th scope="col" class="count">"Visitors served"</th>
          <th scope="col" class="count">"Kept waiting"</th>
          <th scope="col">"Verdict"</th>
        </tr>
      </thead>
      <tbody>
        for position, fair in given.all key position {
          <tr>
            <td>{fair.town.title}</td>
            <td class="count"><span>"{fair.counts.served}"</span></td>
            <td class="count"><span>"{fair.counts.kept_waiting}"</span></td>
            <td>
              match fair.ruling {
                :charter => "Charter"
                :rebuke => "Rebuke: {terms_missed(given.terms_at(position), fair.counts)}"
              }
            </td>
          </tr>
        }
      </tbody>
    </table>
  </div>
}

// It's disabled at first, and a press that began before it was enabled is no answer.
view AnswerButton(on.answer, children: view(), ...button) {
  var is_enabled = false
  var is_pressed_in_time = false

  task enable {
    await sleep(answer_delay)
    @is_enabled = true
  }

  <button
    ...
    disabled={not @is_enabled}
    on.pointerdown={@is_pressed_in_time = @is_enabled}
    on.keydown={if event.repeat and event.key is "Enter" | " " { event.prevent_default() }}
    // A key's click, or a screen reader's, has no count and no pointer.
    on.click={if @is_pressed_in_time or event.click_count == 0 { on.answer() }}
  >
    children()
  </button>
}

pub view EndingDialog(ending: Ending) {
  // Escape isn't an answer. The focus starts on the heading, so that a stray Enter isn't one
  // either.
  <dialog.AlertDialog class="ending" aria-label="The end" on.close={}>
    <h2 tabindex="-1" autofocus>
      match ending {
        :won => "Seven charters: you have won!"
        :lost => "Three rebukes: you have lost"
      }
    </h2>
    <JudgedFairs given={game.realm.court.verdicts}/>
    <footer>
      <AnswerButton on.answer={game.play_on()}>"Play on"</AnswerButton>
      <AnswerButton class="primary" on.answer={hand.start_over()}>"New game"</AnswerButton>
    </footer>
  </dialog.AlertDialog>
}
