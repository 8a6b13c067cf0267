// Says whether the game is won or lost, and lists its fairs, until the player answers.
import fields
import extra/data_table
import widgets/dialog
import ../realm/verdicts { Counts, Ending, Terms, Verdicts }
import ./game
import ./hand

data Row { number: Int, town: Text, served: Int, kept_waiting: Int, verdict: Text }

Row is fields.Fields

fn rows_of(given: Verdicts) -> List<Row> {
  List.filled_by(given.all.size, number => {
    fair = given.all[number]
    Row {
      number,
      town: fair.town.title,
      served: fair.counts.served,
      kept_waiting: fair.counts.kept_waiting,
      verdict: match fair.ruling {
        :charter => "Charter"
        :rebuke => "Rebuke: {terms_missed(given.terms_at(number), fair.counts)}"
      },
    }
  })
}

fn terms_missed(terms: Terms, counts: Counts) -> Text {
  var missed = List<Text>()
  if terms.finds_too_few_served(counts) { missed.push("too few visitors") }
  if terms.finds_too_many_waiting(counts) { missed.push("too many waiting") }
  missed.join(" and ")
}

pub view EndingDialog(ending: Ending) {
  live columns = [
    data_table.column("town", "Fair", sortable: false),
    data_table.column("served", "Visitors served", sortable: false),
    data_table.column("kept_waiting", "Kept waiting", sortable: false),
    data_table.column("verdict", "Verdict", sortable: false, cell_class: "wrap"),
  ]
  live table = data_table.table(rows_of(game.realm.court.verdicts), row => "{row.number}", @columns)

  // Escape isn't an answer. The focus starts on the heading, so that a stray Enter isn't one
  // either.
  <dialog.AlertDialog class="ending" aria-label="The end" on.close={}>
    <h2 tabindex="-1" autofocus>
      match ending {
        :won => "Seven charters: you have won!"
        :lost => "Three rebukes: you have lost"
      }
    </h2>
    <data_table.Table table={@table} label="The fairs that were judged" cards={false}/>
    <footer>
      <button on.click={game.play_on()}>"Play on"</button>
      <button class="primary" on.click={hand.start_over()}>"New game"</button>
    </footer>
  </dialog.AlertDialog>
}
