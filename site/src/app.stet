// The Dragon's Small Change. README.md says how the folders fit together.
import ./page/map { IslandMap }

view Page() {
  <main class="game dark">
    <IslandMap/>
  </main>
}
