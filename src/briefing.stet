// The rules of the game, which are shown at the start and on request.
part of view

fn briefing_screen(edit app: App) {
  ui.column(padding: (2, 0), () => {
    banner()

    // A career's rules take the place of two blank lines, so that they fit the smallest screen.
    if app.is_career() {
      how_to_play(app.hunt)
      how_claims_score()
      how_careers_work()
    } else {
      ui.label("")
      how_to_play(app.hunt)
      ui.label("")
      how_claims_score()
    }
  })

  ui.spacer()
  key_line([("Enter", "search"), ("q", "quit")])
  if is_go_on_pressed() or ui.is_pressed(:escape) { app.screen = :search }
}

fn banner() {
  line([
    run("HUNT FOR THE BUMP", accent),
    run("   ▇▆▅▄▄", Style { color: palette.blue }),
    run("▅▇▅", exciting),
    run("▃▂▂▁▁▁", Style { color: palette.blue }),
  ])
}

fn how_to_play(hunt: Hunt) {
  ui.text(
    "You have a million collisions, plotted by mass. A new particle would show as a bump above the smooth background. There may be up to three, or none. Most bumps are chance. A second million collisions is sealed in the vault."
  )
  step(
    "1 Search",
    "Pan with ← → and PgUp PgDn, change the bin width with ↑ ↓, and size your bracket with [ ]. The lower plot shows each bin's excess in σ, the usual size of its noise. Real peaks span 10–30 GeV.",
  )
  step(
    "2 Stake",
    "You have {hunt.credibility} credibility. Press 1, 2 or 3 to claim the bracket at a seminar, in a paper or at a press conference. The louder you are, the more you stake ● and the more you can win. Leave at least {stakes.least_gap} GeV between any two claims.",
  )
  step(
    "3 Unseal",
    "Press u to lock your claims and test those exact ranges on the sealed batch. What you haven't claimed sets the background.",
  )
}

fn how_claims_score() {
  verdict_line(
    "{sigmas(confirming_sigma)} or more",
    :confirmed,
    "you keep your stake, and win the prize",
  )
  verdict_line("{sigmas(inconclusive_sigma)} or more", :inconclusive, "you keep your stake")
  verdict_line("less", :refuted, "you lose your stake")
}

fn how_careers_work() {
  step(
    "4 Career",
    "Your credibility follows you through five hunts, with five claims at most in each. Fall under {career.least_credibility}, and your career ends early. It's saved as you play, so you can quit and resume it later.",
  )
}

const step_indent = 10

fn step(title: Str, text: Str) {
  ui.label("")
  ui.row(() => {
    ui.label(title, style: exciting, width: :fixed(step_indent))
    ui.text(text, width: :fill)
  })
}

fn verdict_line(condition: Str, verdict: Verdict, reward: Str) {
  name = verdict_run(verdict)
  indent = " ".repeat(step_indent)
  line([
    run("{indent}{condition.pad_end(14)}"),
    run(name.text.pad_end(14), name.style),
    run(reward),
  ])
}
