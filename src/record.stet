// A career's record: a line for each finished hunt, and then the endings that are still to play
// for, or the player's own.
part of view

fn record_screen(edit app: App, opened_from: Screen) {
  file = app.file else panic("only a career has a record")
  can_go_on = file.career.can_go_on(app.hunt)
  credibility = app.results().credibility()
  line([run(" Your record", accent)])
  ui.label("")
  ui.label("       hunt  claims made  confirmed  particles found  credibility", style: faint)
  for entry in file.career.record(app.hunt) { entry_line(entry) }
  ui.label("")
  if can_go_on {
    ui.label(" You take {credibility} credibility to the next hunt.")
    ending_list()
  } else {
    line([run(" Your career is over. "), run(career.ending(credibility), exciting)])
  }

  ui.spacer()
  line([run(" {app.notice}", warning)])
  keys: List<(Str, Str)> = [("Enter", "next hunt"), ("Esc", name_of(opened_from)), ("q", "quit")]
  key_line(if can_go_on { keys } else { keys[1..] })
  if ui.is_pressed(:enter) { app.start_next_hunt() }
  if is_any_pressed([:escape, :char('r')]) { app.screen = opened_from }
}

fn name_of(screen: Screen) -> Str {
  match screen {
    :debriefing => "debriefing"
    :review(_) => "view the data"
    else => panic("the record opens from no other screen")
  }
}

fn entry_line(entry: Entry) {
  line([
    run("{entry.seed}".pad_start(11), accent),
    run("{entry.stakes.size}".pad_start(13)),
    run("{entry.confirmed}".pad_start(11)),
    run("{entry.found} of {entry.particles}".pad_start(17)),
    run("{"{entry.before}".pad_start(7)} → {entry.after}", staked),
  ])
}

fn ending_list() {
  ui.label("")
  ui.label(" credibility  ending", style: faint)
  for ending in Ending.all {
    upper = if ending.most() is some(most) { "–{most}" } else { " or more" }
    line([run("{ending.least}{upper}".pad_start(12), staked), run("  {ending.text}")])
  }
}
