// The Dragon's Small Change. README.md says how the folders fit together.
import widgets/toasts
import ./page/dock { Dock }
import ./page/hand
import ./page/map { IslandMap }

view Page() {
  <main class="game dark" on.keydown.escape={hand.put_down()}>
    <IslandMap/>
    <Dock/>
    <toasts.ToastList/>
  </main>
}
