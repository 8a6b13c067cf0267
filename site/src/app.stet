// The Dragon's Small Change. README.md says how the folders fit together.
import widgets/dialog
import widgets/toasts
import ./page/counsel { Counsel }
import ./page/dock { Dock }
import ./page/ending { EndingDialog }
import ./page/game
import ./page/hand
import ./page/map { IslandMap }
import ./page/masthead { Masthead }

view Page() {
  <main class="game dark" on.keydown.escape={hand.put_down()}>
    <Masthead/>
    <IslandMap/>
    <Counsel/>
    <Dock/>
    if game.realm.court.unanswered_ending() is some(result) { <EndingDialog ending={result}/> }
    <toasts.ToastList/>
    <dialog.ConfirmDialog/>
  </main>
}
