import ./ui/game
import ./ui/stage { Stage }

view Page() {
  <main>
    <h1>"The Guinea Pig Lawn Company"</h1>
    <button on.click={game.toggle_clock()}>
      if game.is_running { "Pause" } else { "Play" }
    </button>
    <Stage/>
  </main>
}
