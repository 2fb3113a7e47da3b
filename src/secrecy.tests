// Plays the same keys in hunts that have only their open batch in common. Until unsealing, the
// player mustn't be able to tell them apart.
import random
import system { FakeDisk }
import extra/tui { Event, Run }
import ./hunt { with_secrets }
import ./nature { Nature, Particle }
import ./palette
import ./player { Game, home, up }
import ./spectrum { Bracket }

// All that the player can observe: each cell with its colors, the keys that work, and any timer.
data Observation { rows: List<List<Run>>, events: List<Event>, timer: Duration?, has_quit: Bool }

// The hunt's number is shown on purpose, in the header and in the record, so it's left out.
fn without_number(run: Run, seed: u32) -> Run {
  if run.style == palette.accent and run.text.trim() == "{seed}" { return Run { ..run, text: "" } }
  Run { ..run, text: run.text.replace("Hunt {seed}", "Hunt") }
}

fn observe(edit game: Game) -> Observation {
  rows = game.frame().runs()
  Observation {
    rows: rows.map(row => row.map(run => without_number(run, game.app.hunt.seed))),
    events: game.session.active_events(),
    timer: game.session.next_timeout(),
    has_quit: game.session.has_quit(),
  }
}

// The real hunt, one with no particles, and one with a huge particle wherever the player looks.
type Worlds { real: Game, barren: Game, teeming: Game }

fn Worlds.new(seed: u32, size: (Int, Int) = (80, 24)) -> Worlds {
  Worlds { real: Game.new(seed, size), barren: Game.new(seed, size), teeming: Game.new(seed, size) }
}

// Two real hunts nearly always agree that a bracket has nothing in it, which would hide a leak. So
// the secrets are changed to suit the bracket and the claims.
fn Worlds.change_secrets(edit self) {
  seed = @real.app.hunt.seed ^ 1  // It has as many digits, so the header's layout is the same.
  var rng = random.new(seed)
  barren = Nature { ..Nature.invent(edit rng), particles: [] }
  particles = (@real.app.hunt.brackets() + [@real.app.lens.bracket()]).map(bracket => {
    Particle { center: bracket.middle(), spread: 3.0, collisions: 10_000.0 }
  })

  @barren.app.hunt = with_secrets(@barren.app.hunt, seed, barren)
  @teeming.app.hunt = with_secrets(@teeming.app.hunt, seed, Nature { ..barren, particles })
}

fn Worlds.expect_alike(edit self) {
  real = observe(edit @real)
  expect observe(edit @barren) == real
  expect observe(edit @teeming) == real
}

fn Worlds.each_game(edit self, act: fn(edit Game)) {
  act(edit @real)
  act(edit @barren)
  act(edit @teeming)
}

fn Worlds.press(edit self, keys: Str) {
  @each_game((edit game) => { _ = game.press(keys) })
  @change_secrets()
  @expect_alike()
}

// Returns false if the event ended the search, which only y and q may do.
fn Worlds.send(edit self, event: Event) -> Bool {
  @each_game((edit game) => {
    game.session.send_event(event)
    _ = game.frame()
    game.session.advance(2s)
  })

  if @real.app.hunt.is_unsealed {
    expect event is :key(:char('y'), _)
    return false
  }

  @expect_alike()
  @change_secrets()
  @expect_alike()
  event is not :key(:char('q'), _)
}

// The keys come from the screen itself, so one that's added later is tried too.
test "no key on any screen gives away the sealed batch or the particles" {
  set_time_limit(120s)
  opening = each("", "?", "u", "3LL1", "3LL13", "3lll1", "3LL1u", home + "x")
  var worlds = Worlds.new(4)
  worlds.press(up.repeat(3) + opening)
  for event in worlds.real.session.active_events() {
    var branch = copy worlds
    _ = branch.send(event)
  }
}

test "a real particle looks no different from chance, claimed or not" {
  var worlds = Worlds.new(4)
  worlds.each_game((edit game) => game.app.lens.aim_at(Bracket { start: 3732, end: 3756 }))
  for keys in ["", "3", home, "\t", "u", "n", "x"] { worlds.press(keys) }
}

// The hunts are 184 and 185, so that neither number is also an earlier hunt's.
test "a career's record gives nothing away either, whatever is pressed in it"
    with Fs, Disk, FileInfo, FileControl = FakeDisk.new() {
  set_time_limit(120s)
  earlier_hunts = each(0, 1, 4)
  var game = Game.career(u32(184 - earlier_hunts))
  _ = game.press("\r" + "uyn\r".repeat(earlier_hunts) + up.repeat(3) + each("", "3", "3LL2"))

  var worlds = Worlds { real: game, barren: game, teeming: game }
  worlds.press("r")
  expect worlds.real.press("").contains("Your record")
  for event in worlds.real.session.active_events() {
    var branch = copy worlds
    _ = branch.send(event)
  }
}

type Choices = List<u8> where it.size <= 20

test "no search gives away the sealed batch or the particles" (
  seed: u32,
  extra: (u8, u8),
  choices: Choices,
) {
  set_time_limit(120s)
  var worlds = Worlds.new(seed, (80 + Int(extra.0), 24 + extra.1 % 40))
  worlds.press("")
  for choice in choices {
    events = worlds.real.session.active_events()
    if not worlds.send(events[choice % events.size]) { break }
  }
}
