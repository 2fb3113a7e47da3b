// The search: the open batch, the claims so far, and the keys that make and withdraw them.
part of view

fn search_screen(edit app: App, columns: Size) {
  // The search's own keys lead only to the rules or the question, so they skip no step of
  // unsealing.
  claim app.screen == (old app).screen or app.screen is :briefing | :question

  room = columns - width_of(heading(app, "open", app.hunt.open))
  header(app, "open", app.hunt.open, credibility_meter(app.hunt, room))
  plot(app, app.hunt.open)
  stake_list(app, columns)
  if app.notice.is_empty() { venue_menu(app) } else { line([run(" {app.notice}", warning)]) }
  steering_keys()
  chart_keys(app, [("Tab", "next claim"), ("x", "withdraw"), ("u", "unseal"), ("?", "rules")])

  steer(edit app.lens)
  for index, venue in Venue.all {
    if is_typed(venue_key(index)) { app.stake(venue) }
  }

  if is_typed('x') { app.withdraw() }
  if ui.is_pressed(:tab) { app.visit_next() }
  if is_typed('?') { app.screen = :briefing }
  if is_typed('u') { app.screen = :question }
}

// Leaves out the dots if the meter would be wider than `room`.
fn credibility_meter(hunt: Hunt, room: Int) -> List<Run> {
  unspent = hunt.unspent()
  dotted = [
    run("●".repeat(unspent), staked),
    run("○".repeat(hunt.credibility - unspent), faint),
    run(" {unspent} left", staked),
  ]

  if width_of(dotted) <= room { dotted } else { [run("{unspent} left", staked)] }
}

fn stake_list(app: App, columns: Size) {
  if app.hunt.stakes.is_empty() {
    return line([
      run(" No claims yet. Bracket a bump, and choose how loudly to announce it:", faint),
    ])
  }

  dotted = stake_runs(app.hunt, cost => "●".repeat(cost))
  line(if width_of(dotted) <= columns { dotted } else { stake_runs(app.hunt, cost => "●{cost}") })
}

fn stake_runs(hunt: Hunt, cost_text: fn(Int) -> Text) -> List<Run> {
  var runs = List<Run>()
  for index, stake in hunt.stakes {
    sigma = hunt.open_sigma(stake.bracket)
    runs.push(run(" {letter(index)}", staked))
    runs.push(run(" {spectrum.lowest_mass + stake.bracket.middle()} {sigmas(sigma)}"))
    runs.push(run("{cost_text(stake.venue.cost)} ", staked))
  }

  runs
}

fn venue_menu(app: App) {
  var runs = List<Run>()
  for index, venue in Venue.all {
    is_affordable = venue.cost <= app.hunt.unspent()
    runs.push(run(" {venue_key(index)}", if is_affordable { strong } else { faint }))
    runs.push(run(" {venue.title} ", if is_affordable { plain } else { faint }))
    runs.push(run("{"●".repeat(venue.cost)} ", if is_affordable { staked } else { faint }))
    runs.push(run("wins {venue.prize}  ", faint))
  }

  line(runs)
}

fn venue_key(index: Int) -> Char { Char(u8('1' + index)) }

// Each character that the game draws takes one column.
fn width_of(runs: [Run]) -> Int { runs.sum(each => each.text.char_count()) }
