// Unsealing: the last chance to go back, and then each claim's test.
part of view

const suspense_time = 1500ms

fn question_dialog(edit app: App) {
  ui.dialog("unseal", "Unseal the second batch?", gap: 1, () => {
    count = app.hunt.stakes.size
    if count == 0 {
      ui.text("You've made no claim, so you can't win or lose anything.")
    } else {
      ui.text(
        "This locks your {count.with_noun("claim", "claims")} for good. Each claim is tested against a background fitted to the sealed collisions outside all your brackets. So another claim, or a particle that you missed, can change a verdict."
      )
    }

    key_line([("y", "unseal"), ("n", "keep searching")])
    if is_typed('y') { app.unseal() }
    if is_any_pressed([:char('n'), :escape]) { app.screen = :search }
    if is_typed('q') { ui.quit() }
  })
}

fn suspense_screen(edit app: App, index: Size) {
  header(app, "open", app.hunt.open, running_score(app.results(), index))
  plot(app, app.hunt.open)
  announcement(app, index)
  line([run(" The sealed collisions are coming in…", faint)])
  ui.label("")
  key_line([("Enter", "go on"), ("q", "quit")])
  if ui.after("suspense {index}", suspense_time) or is_go_on_pressed() {
    app.screen = :verdict(index)
  }
}

fn verdict_screen(edit app: App, index: Size) {
  results = app.results()
  outcome = results.outcomes[index]
  header(app, "sealed", results.sealed, running_score(results, index + 1))
  plot(app, results.sealed)
  announcement(app, index)
  line([
    run(" The sealed batch shows {sigmas(outcome.measured.sigma)}: "),
    verdict_run(outcome.verdict),
    run(". {consequence(outcome)}"),
  ])
  ui.label("")
  key_line([("Enter", "go on"), ("q", "quit")])
  if is_go_on_pressed() { app.test_stake(index + 1) }
}

fn announcement(app: App, index: Size) {
  stake = app.hunt.stakes[index]
  sigma = app.hunt.open_sigma(stake.bracket)
  line([
    run(" Claim {letter(index)}", staked),
    run(": your {stake.venue.title} announced a bump of {sigmas(sigma)}."),
  ])
}

fn consequence(outcome: Outcome) -> Text {
  match outcome.verdict {
    :confirmed => "You gain {outcome.gain()} credibility."
    :inconclusive => "You keep your stake."
    :refuted => "You lose {-outcome.gain()} credibility."
  }
}
