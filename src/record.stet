// A career's record: a line for each hunt so far, and then the endings that are still to play for,
// or the player's own.
part of view

fn record_screen(edit app: App, opened_from: Screen) {
  proved require app.screen == :record(opened_from)

  // This adds no rule. It's a step that shortens the proof of the same claim on `show`.
  claim record_changes_nothing(app, old app)

  :career(file) = app.mode else panic("only a career has a record")
  can_go_on = file.career.can_go_on(app.hunt)
  line([run(" Your record", accent)])
  ui.label("")
  ui.label("       hunt  claims made  confirmed  particles found  credibility", style: faint)
  for entry in file.career.record(app.hunt) { entry_line(entry) }
  if not app.hunt.is_unsealed { sealed_line(app.hunt) }
  ui.label("")
  outlook(app.hunt, can_go_on)

  ui.spacer()
  line([run(" {app.notice}", warning)])
  keys: List<(Str, Str)> = [("Enter", "next hunt"), ("Esc", name_of(opened_from)), ("q", "quit")]
  key_line(if can_go_on { keys } else { keys[1..] })
  if can_go_on and ui.is_pressed(:enter) { app.next_career_hunt() }
  if is_any_pressed([:escape, :char('r')]) { app.screen = opened_from }
}

fn name_of(screen: Screen) -> Str {
  match screen {
    :search => "search"
    :debriefing => "debriefing"
    :review(_) => "view the data"
    else => panic("the record opens from no other screen")
  }
}

fn entry_line(entry: Entry) {
  found = "{entry.found} of {entry.particles}"
  hunt_line(entry.seed, entry.stakes, "{entry.confirmed}", found, entry.before, "{entry.after}")
}

// Even the number of particles is a secret until the claims are locked.
fn sealed_line(hunt: Hunt) {
  hunt_line(hunt.seed, hunt.stakes, "?", "? of ?", hunt.credibility, "?")
}

fn hunt_line(seed: Seed, made: [Stake], confirmed: Str, found: Str, before: Int, after: Str) {
  line([
    run("{seed}".pad_start(11), accent),
    run("{made.size}".pad_start(13)),
    run(confirmed.pad_start(11)),
    run(found.pad_start(17)),
    run("{"{before}".pad_start(7)} → {after}", staked),
  ])
}

fn outlook(hunt: Hunt, can_go_on: Bool) {
  if hunt.results() is some(results) {
    credibility = results.credibility()
    if not can_go_on {
      ending = career.ending_for(credibility)
      return line([run(" Your career is over. "), run(ending.text, exciting)])
    }

    ui.label(" You take {credibility} credibility to the next hunt.")
  } else {
    ui.label(" This hunt's results are still sealed.")
  }

  ending_list()
}

fn ending_list() {
  ui.label("")
  ui.label(" credibility  ending", style: faint)
  for ending in Ending.all {
    upper = if ending.most() is some(most) { "–{most}" } else { " or more" }
    line([run("{ending.least}{upper}".pad_start(12), staked), run("  {ending.text}")])
  }
}
