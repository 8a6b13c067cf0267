// The Dragon's Small Change. README.md says how the folders fit together.
import widgets/toasts
import ./page/map { IslandMap }

view Page() {
  <main class="game dark">
    <IslandMap/>
    <toasts.ToastList/>
  </main>
}
