// The review: both batches after the debriefing, with the real particles marked.
part of view

fn review_screen(edit app: App, shows_sealed: Bool) {
  results = app.results()
  batch = if shows_sealed { results.sealed } else { app.hunt.open }
  status = running_score(results, results.outcomes.size)
  header(app, if shows_sealed { "sealed" } else { "open" }, batch, status)
  plot(app, batch)
  steering_keys()
  chart_keys(app, [("Tab", "next claim or ★ particle"), ("b", "other batch"), ("v", "debriefing")])

  steer(edit app.lens)
  if ui.is_pressed(:tab) { app.visit_next() }
  if is_typed('b') { app.screen = :review(not shows_sealed) }
  if is_any_pressed([:char('v'), :escape]) { app.screen = :debriefing }
}
