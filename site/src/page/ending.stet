// Says whether the game is won or lost, and lists its fairs, until the player answers.
import fields
import extra/data_table
import widgets/dialog
import ../realm/verdicts { Counts, Ending, Terms, Verdicts }
import ./game
import ./hand

// The ending opens in mid-play, when the next press may be meant for the map.
const answer_delay = 2s

data Row { number: Int, town: Text, served: Int, kept_waiting: Int, verdict: Text }

Row is fields.Fields

fn rows_of(given: Verdicts) -> List<Row> {
  List.filled_by(given.all.size, number => {
    fair = given.all[number]
    Row {
      number,
      town: fair.town.title,
      served: fair.counts.served,
      kept_waiting: fair.counts.kept_waiting,
      verdict: match fair.ruling {
        :charter => "Charter"
        :rebuke => "Rebuke: {terms_missed(given.terms_at(number), fair.counts)}"
      },
    }
  })
}

fn terms_missed(terms: Terms, counts: Counts) -> Text {
  var missed = List<Text>()
  if terms.finds_too_few_served(counts) { missed.push("too few visitors") }
  if terms.finds_too_many_waiting(counts) { missed.push("too many waiting") }
  missed.join(" and ")
}

// It's disabled at first, and a press that began before it was enabled is no answer.
view AnswerButton(on.answer, children: view(), ...button) {
  var is_enabled = false
  var is_pressed_in_time = false

  task enable {
    await sleep(answer_delay)
    @is_enabled = true
  }

  <button
    ...
    disabled={not @is_enabled}
    on.pointerdown={@is_pressed_in_time = @is_enabled}
    on.keydown={if event.repeat and event.key is "Enter" | " " { event.prevent_default() }}
    // A key's click, or a screen reader's, has no count and no pointer.
    on.click={if @is_pressed_in_time or event.click_count == 0 { on.answer() }}
  >
    children()
  </button>
}

pub view EndingDialog(ending: Ending) {
  live columns = [
    data_table.column("town", "Fair", sortable: false),
    data_table.column("served", "Visitors served", sortable: false),
    data_table.column("kept_waiting", "Kept waiting", sortable: false),
    data_table.column("verdict", "Verdict", sortable: false, cell_class: "wrap"),
  ]
  live table = data_table.table(rows_of(game.realm.court.verdicts), row => "{row.number}", @columns)

  // Escape isn't an answer. The focus starts on the heading, so that a stray Enter isn't one
  // either.
  <dialog.AlertDialog class="ending" aria-label="The end" on.close={}>
    <h2 tabindex="-1" autofocus>
      match ending {
        :won => "Seven charters: you have won!"
        :lost => "Three rebukes: you have lost"
      }
    </h2>
    <data_table.Table table={@table} label="The fairs that were judged" cards={false}/>
    <footer>
      <AnswerButton on.answer={game.play_on()}>"Play on"</AnswerButton>
      <AnswerButton class="primary" on.answer={hand.start_over()}>"New game"</AnswerButton>
    </footer>
  </dialog.AlertDialog>
}
