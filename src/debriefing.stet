// The debriefing: the score, and what was really there.
part of view

fn debriefing_screen(edit app: App) {
  results = results_of(app)
  line([
    run(" Hunt {app.hunt.seed}", accent),
    run("  debriefing  ", strong),
    run("credibility {starting_credibility} → {results.credibility()}", staked),
    run("  {reputation(results.credibility())}"),
  ])
  ui.label("")
  outcome_table(app, results)
  ui.label("")
  particle_list(app, results)
  ui.spacer()
  key_line([("n", "next hunt"), ("q", "quit")])
  if is_typed('n') { app.start_next_hunt() }
}

table reputation(credibility: Int) -> Str {
  0..=3   => "Your emails go unanswered."
  4..=9   => "There is talk in the canteen."
  10      => "Nobody has noticed you."
  11..=15 => "People come to your talks."
  16..=21 => "You are offered a chair."
  else    => "Stockholm is on the phone."
}

fn outcome_table(app: App, results: Results) {
  if results.outcomes.is_empty() { return ui.label(" You made no claim.") }

  ui.label("   GeV         open  sealed  verdict           truth", style: faint)
  for index, outcome in results.outcomes {
    bracket = outcome.stake.bracket
    verdict = verdict_run(outcome.verdict)
    is_real = results.nature.particles.any(particle => particle.peak().overlaps(bracket))
    line([
      run(" {letter(index)} ", staked),
      run(bracket.masses().pad_end(10)),
      run(sigmas(app.hunt.open_sigma(bracket)).pad_start(6)),
      run("{sigmas(outcome.measured.sigma).pad_start(8)}  "),
      run("{verdict.text.pad_end(12)}{signed(outcome.gain()).pad_start(3)}   ", verdict.style),
      if is_real { run("particle", palette.success) } else { run("chance  ") },
    ])
  }
}

fn particle_list(app: App, results: Results) {
  if results.nature.particles.is_empty() {
    return ui.label(" There was no particle. Every bump in this hunt was chance.", style: strong)
  }

  for particle in results.nature.particles {
    peak = particle.peak()
    sealed = background.measure(results.sealed, peak, app.hunt.brackets())
    line([
      run(" ★ Real particle at {spectrum.lowest_mass + particle.center} GeV", palette.success),
      run(" ({sigmas(app.hunt.open_sigma(peak))} open, {sigmas(sealed.sigma)} sealed): ", faint),
      if app.hunt.find_overlap(peak) is some(index) {
        run("your claim {letter(index)}")
      } else {
        run("you missed it")
      },
    ])
  }
}
