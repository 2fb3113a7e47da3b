// The debriefing: the score, what was really there, and what chance alone can do.
part of view

// The trials run a few at a time, so that the player sees them pile up and keys still work. This
// number divides `noise.trial_count`.
const trials_per_tick = 10
const trial_tick = 25ms

fn debriefing_screen(edit app: App) {
  proved require app.screen is :debriefing

  // Unless a key leads to the next hunt or the review, all that it can do is open the record.
  claim starts_next_hunt() or app.screen is :review(_) or app.is_same_behind_record(old app)

  results = app.results()
  if app.is_career() {
    report(edit app, results, remark: "", next: "your record")
    if is_typed('n') { app.open_record() }
  } else {
    report(edit app, results, remark: "  {reputation(results.credibility())}", next: "next hunt")
    if is_typed('n') { app.next_single_hunt() }
  }

  if is_typed('v') { app.screen = :review(true) }
}

// Runs the noise, and draws the screen. `remark` follows the score, and `next` says where n leads.
fn report(edit app: App, results: Results, remark: Str, next: Str) {
  edit trials = app.trials else panic("the trials begin at unsealing")
  if not trials.is_finished() and ui.every("trials", trial_tick) {
    for _ in 0..trials_per_tick { trials.run_one() }
  }

  line([
    run(" Hunt {app.hunt.seed}{place_text(app.mode)}", accent),
    run("  debriefing  ", strong),
    run("credibility {results.before} → {results.credibility()}", staked),
    run(remark),
  ])
  ui.label("")
  outcome_table(app.hunt, results, trials)
  ui.label("")
  particle_list(app.hunt, results)
  ui.label("")
  noise_panel(app.hunt, trials)
  key_line([("v", "view the data"), ("n", next), ("q", "quit")])
}

table reputation(credibility: Int) -> Str {
  0..=3   => "Your emails go unanswered."
  4..=9   => "There is talk in the canteen."
  10      => "Nobody has noticed you."
  11..=15 => "People come to your talks."
  16..=21 => "You are offered a chair."
  else    => "Stockholm is on the phone."
}

fn outcome_table(hunt: Hunt, results: Results, trials: Trials) {
  if results.outcomes.is_empty() { return ui.label(" You made no claim.") }

  ui.label(
    "   GeV         open  sealed  verdict           truth     noise did as well",
    style: faint,
  )
  for index, outcome in results.outcomes {
    bracket = outcome.stake.bracket
    sigma = hunt.open_sigma(bracket)
    verdict = verdict_run(outcome.verdict)
    line([
      run(" {letter(index)} ", staked),
      run(bracket.masses().pad_end(10)),
      run(sigmas(sigma).pad_start(6)),
      run("{sigmas(outcome.measured.sigma).pad_start(8)}  "),
      run("{verdict.text.pad_end(12)}{signed(outcome.gain()).pad_start(3)}   ", verdict.style),
      truth_run(truth_of(bracket, results.nature.particles)),
      run("{trials.count_reaching(sigma).with_commas().pad_start(7)} in {trial_total(trials)}"),
    ])
  }
}

table truth_run(truth: Truth) -> Run {
  :particle => run("particle", palette.success)
  :edge     => run("edge    ", exciting)
  :chance   => run("chance  ")
}

fn particle_list(hunt: Hunt, results: Results) {
  if results.nature.particles.is_empty() {
    return ui.label(" There was no particle. Every bump in this hunt was chance.", style: strong)
  }

  for particle in results.nature.particles {
    peak = particle.peak()
    sealed = background.measure(results.sealed, peak, hunt.brackets())
    line([
      run(" ★ Real particle at {spectrum.lowest_mass + particle.center} GeV", palette.success),
      run(" ({sigmas(hunt.open_sigma(peak))} open, {sigmas(sealed.sigma)} sealed): ", faint),
      run(fate_text(fate_of(particle, hunt))),
    ])
  }
}

fn fate_text(fate: Fate) -> Text {
  match fate {
    :claimed(index) => "your claim {letter(index)}"
    :edge_caught => "you caught its edge"
    :missed => "you missed it"
  }
}

fn trial_total(trials: Trials) -> Text { trials.best_bumps.size.with_commas() }

fn noise_panel(hunt: Hunt, trials: Trials) {
  line([run(" The best bump in each of {trial_total(trials)} batches of pure noise", strong)])
  claimed = hunt.stakes.map(stake => hunt.open_sigma(stake.bracket))
  ui.canvas((edit frame) => noise_chart.draw(edit frame, trials.best_bumps, claimed))
  ui.label(" Chance could pick any range in the open batch, but only yours in the sealed.")
}
