import ./game
import ./question

pub view StartOverButton(on.start) {
  action ask_to_start_afresh() {
    skip if running

    await question.ask(
      "Start a new company?",
      "This company and its books will be lost.",
      "Start over",
      () => {
        game.start_afresh()
        _ = on.start()
      },
    )
  }

  <button on.click={ask_to_start_afresh()}>"Start a new company"</button>
}
