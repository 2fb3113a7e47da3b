// Plays whole hunts beside a plain model, which says what batch each screen has to show, and what
// every number on it has to be. It takes `measure` and the drawing of a chart from the real code,
// since those have tests of their own, but it chooses all of their arguments itself.
import io
import random
import system { FakeDisk }
import extra/tui { Frame, Run }
import ./background { Measurement, Tenths }
import ./chart
import ./figures { sigmas, signed }
import ./hunt { secrets_of }
import ./lens { Lens }
import ./nature { Nature, Particle }
import ./noise
import ./noise_chart
import ./palette
import ./player { Game, dialog_prose, down, home, left, prose, right, up }
import ./spectrum { Batch, Bracket }

type Side = open | sealed

table Bet | key: Str | title: Str         | cost: Int | prize: Int {
  small   | "1"      | "seminar"          | 2         | 4
  medium  | "2"      | "paper"            | 4         | 6
  large   | "3"      | "press conference" | 6         | 7
}

data Claim { bracket: Bracket, bet: Bet }

const letters = ["A", "B", "C", "D", "E"]

// The batches and the truth are copied before the first key, and never change. `place` is the
// hunt's place in a career, if it's in one.
type Model {
  game: Game,
  seed: u32,
  open: Batch,
  sealed: Batch,
  truth: Nature,
  lens: Lens,
  claims: List<Claim> = [],
  credibility: Int = 10,
  place: Int? = none,
}

fn Model.new(game: Game) -> Model {
  (sealed, truth) = secrets_of(game.app.hunt)
  Model {
    game,
    seed: game.app.hunt.seed,
    open: game.app.hunt.open,
    sealed,
    truth,
    lens: Lens.new(),
  }
}

fn Model.brackets(self) -> List<Bracket> { @claims.map(each => each.bracket) }

fn Model.unspent(self) -> Int { @credibility - @claims.sum(each => each.bet.cost) }

fn Model.title(self) -> Text {
  if @place is some(place) { "Hunt {@seed} ({place} of 5)" } else { "Hunt {@seed}" }
}

fn Model.batch(self, side: Side) -> Batch {
  if side == :open { @open } else { @sealed }
}

fn Model.measure(self, side: Side, bracket: Bracket) -> Measurement {
  background.measure(@batch(side), bracket, @brackets())
}

fn share_a_channel(a: Bracket, b: Bracket) -> Bool { max(a.start, b.start) < min(a.end, b.end) }

fn Model.claim_at(self, bracket: Bracket) -> Size? {
  @claims.find_where(each => share_a_channel(each.bracket, bracket))
}

// Returns the notice that turns down a claim, if the rules do.
fn Model.refusal(self, bracket: Bracket, bet: Bet) -> Text? {
  if @claim_at(bracket) is some(index) {
    return "That overlaps claim {letters[index]}. Press x to withdraw it first."
  }

  for index, each in @claims {
    if max(each.bracket.start, bracket.start) - min(each.bracket.end, bracket.end) < 32 {
      return "That's too near claim {letters[index]}. Leave 32 GeV between claims."
    }
  }

  if bet.cost > @unspent() {
    return "You have only {@unspent()} credibility left to stake."
  }

  if @claims.size == 5 { return "Five claims is the most in one hunt." }
  none
}

fn masses(bracket: Bracket) -> Text { "{200 + bracket.start}–{200 + bracket.end}" }

// Returns a row's text with single spaces, so that the model needn't know the layout.
fn words_of(row: [Run]) -> Text { prose(row.map(run => run.text).join("")) }

fn Model.header(self, title: Str, side: Side, status: Str) -> Text {
  "{title} {side.name} batch 1,000,000 events, {@lens.bin_width} GeV bins {status}"
}

// Checks the header, the chart and the readout, and returns the lines under them.
fn Model.expect_plot(
  edit self,
  side: Side,
  status: Str,
  peaks: [Bracket] = [],
  is_search: Bool = false,
) -> List<Text> {
  frame = @game.frame()
  rows = frame.runs()
  lines = rows.map(row => words_of(row))
  expect lines[0] == @header(if is_search { @title() } else { "Hunt {@seed}" }, side, status)

  readout = lines.find_where(line => line.contains(" GeV seen ")) else panic("there's no readout")
  var plot = Frame.new((frame.columns, readout - 1))
  chart.draw(edit plot, @batch(side), @lens, @brackets(), peaks)
  for row, runs in plot.runs() { expect rows[1 + row] == runs }

  bracket = @lens.bracket()
  measured = @measure(side, bracket)
  seen = @batch(side).counts[bracket.start..bracket.end].sum()
  expected = measured.expected.round().to_int() else panic("it's finite")
  expect lines[readout]
    == "{masses(bracket)} GeV seen {seen.with_commas()} background {expected.with_commas()} excess {signed(seen - expected)} {sigmas(measured.sigma)}"
  expect rows[readout].last()?.style
    == if measured.sigma >= 30 { palette.exciting } else { palette.strong }

  copy lines[readout + 1..]
}

table Steer  | keys: Str {
  step_left  | left
  step_right | right
  jump_left  | "H"
  jump_right | "L"
  to_start   | home
  finer      | up
  coarser    | down
  narrow     | "["
  widen      | "]"
  visit      | "\t"
}

// Tab goes round the `targets`.
fn Model.steer(edit self, steer: Steer, targets: [Bracket]) {
  _ = @game.press(steer.keys)
  match steer {
    :step_left => @lens.pan(-1)
    :step_right => @lens.pan(1)
    :jump_left => @lens.pan(-32)
    :jump_right => @lens.pan(32)
    :to_start => @lens.pan(-4096)
    :finer => @lens.halve_bins()
    :coarser => @lens.double_bins()
    :narrow => @lens.narrow()
    :widen => @lens.widen()
    :visit => if not targets.is_empty() {
      @lens.aim_at(targets[((targets.find(@lens.bracket()) else -1) + 1) % targets.size])
    }
  }
}

// `aim` stands for the keys that would take the bracket to an exact range.
type Step = steer(Steer) | aim(Bracket) | stake(Bet) | withdraw

fn Model.search(edit self, step: Step) {
  bracket = @lens.bracket()
  var notice: Text? = none
  match step {
    :steer(steer) => @steer(steer, @brackets())
    :aim(target) => {
      @game.app.lens.aim_at(target)
      @lens.aim_at(target)
    }
    :stake(bet) => {
      _ = @game.press(bet.key)
      notice = @refusal(bracket, bet)
      if notice is none { @claims.push(Claim { bracket, bet }) }
    }
    :withdraw => {
      _ = @game.press("x")
      if @claim_at(bracket) is some(index) { _ = @claims.remove(index) }
    }
  }

  // The header has four more spaces on the screen, and each claim two.
  columns = @game.frame().columns
  dotted = "{"●".repeat(@unspent())}{"○".repeat(@credibility - @unspent())} {@unspent()} left"
  has_room = @header(@title(), :open, dotted).char_count() + 4 <= columns
  lines = @expect_plot(:open, if has_room { dotted } else { "{@unspent()} left" }, is_search: true)
  if notice is some(text) { expect lines[1] == text }

  var listed = List<Text>(), numbered = List<Text>()
  for index, each in @claims {
    middle = 200 + (each.bracket.start + each.bracket.end) / 2
    sigma = @measure(:open, each.bracket).sigma
    listed.push("{letters[index]} {middle} {sigmas(sigma)}{"●".repeat(each.bet.cost)}")
    numbered.push("{letters[index]} {middle} {sigmas(sigma)}●{each.bet.cost}")
  }

  if listed.sum(text => text.char_count() + 2) > columns { listed = numbered }
  expect if listed.is_empty() {
    lines[0].starts_with("No claims yet.")
  } else {
    lines[0] == listed.join(" ")
  }
}

data Score { verdict: Text, gain: Int, sentence: Text }

fn score_for(bet: Bet, sigma: Tenths) -> Score {
  if sigma >= 30 {
    Score { verdict: "CONFIRMED", gain: bet.prize, sentence: "You gain {bet.prize} credibility." }
  } else if sigma >= 20 {
    Score { verdict: "INCONCLUSIVE", gain: 0, sentence: "You keep your stake." }
  } else {
    Score { verdict: "REFUTED", gain: -bet.cost, sentence: "You lose {bet.cost} credibility." }
  }
}

// What the player has to be told before she locks her claims. It puts `Model.measure` in words, so
// change the two together.
fn Model.warning(self) -> Text {
  if @claims.is_empty() {
    return "You've made no claim, so you can't win or lose anything."
  }

  [
    "This locks your {@claims.size} {if @claims.size == 1 { "claim" } else { "claims" }} for good.",
    "Each claim is tested against a background fitted to the sealed collisions",
    "outside all your brackets.",
    "So another claim, or a particle that you missed, can change a verdict.",
  ].join(" ")
}

// These would move the bracket or change the claims, if it weren't too late.
const late_keys = "1x2L3+]u"

// Unseals and watches each claim's test. Returns the credibility that's left.
fn Model.hear_verdicts(edit self) -> Int {
  expect dialog_prose(@game.press("u")) == "{@warning()} y unseal n keep searching"
  _ = @game.press("y")
  var credibility = @credibility
  for index, each in copy @claims {
    @lens.aim_at(each.bracket)
    announced = sigmas(@measure(:open, each.bracket).sigma)
    announcement = "Claim {letters[index]}: your {each.bet.title} announced a bump of {announced}."
    _ = @game.press(late_keys + "r")
    expect @expect_plot(:open, "credibility {credibility}")[..2]
      == [announcement, "The sealed collisions are coming in…"]

    sigma = @measure(:sealed, each.bracket).sigma
    score = score_for(each.bet, sigma)
    credibility += score.gain
    _ = @game.press("\r" + late_keys + "r")
    expect @expect_plot(:sealed, "credibility {credibility}")[..2]
      == [announcement, "The sealed batch shows {sigmas(sigma)}: {score.verdict}. {score.sentence}"]
    _ = @game.press("\r")
  }

  credibility
}

// A peak reaches 1.4 standard deviations to each side.
fn peak_of(particle: Particle) -> Bracket {
  reach = (1.4 * particle.spread).round().to_int() else panic("it's finite")
  Bracket { start: particle.center - reach, end: particle.center + reach + 1 }
}

fn Model.peaks(self) -> List<Bracket> { @truth.particles.map(particle => peak_of(particle)) }

fn holds_mass(bracket: Bracket, particle: Particle) -> Bool {
  bracket.start <= particle.center < bracket.end
}

// Compares the part of the bell curve that's in the bracket with all of it.
fn holds_a_twentieth(bracket: Bracket, particle: Particle) -> Bool {
  bell = List.filled_by(4096, channel => {
    (-(F64(channel - particle.center) / particle.spread).powi(2) / 2.0).exp()
  })

  20.0 * bell[bracket.start..bracket.end].sum() >= bell.sum()
}

fn Model.truth_word(self, bracket: Bracket) -> Str {
  if @truth.particles.any(particle => holds_mass(bracket, particle)) { return "particle" }
  if @truth.particles.any(particle => holds_a_twentieth(bracket, particle)) { return "edge" }
  "chance"
}

fn Model.fate_words(self, particle: Particle) -> Text {
  for index, each in @claims {
    if holds_mass(each.bracket, particle) { return "your claim {letters[index]}" }
  }

  is_grazed = @claims.any(each => holds_a_twentieth(each.bracket, particle))
  if is_grazed { "you caught its edge" } else { "you missed it" }
}

// Returns the best bump in each of the first batches of noise on this hunt's own background.
fn Model.best_bumps(self, count: Size) -> List<Tenths> {
  quiet = Nature { background: @truth.background, particles: [] }
  var rng = random.stream(@seed, 1), bumps = List<Tenths>()
  for _ in 0..count {
    batch = quiet.collide(edit rng)
    bumps.push(background.measure(batch, noise.best_bracket(batch), []).sigma)
  }

  bumps
}

fn Model.outcome_lines(self, best_bumps: [Tenths]) -> List<Text> {
  if @claims.is_empty() { return ["You made no claim."] }

  var lines: List<Text> = ["GeV open sealed verdict truth noise did as well"]
  for index, each in @claims {
    open = @measure(:open, each.bracket).sigma
    sealed = @measure(:sealed, each.bracket).sigma
    score = score_for(each.bet, sealed)
    cells = [
      "{letters[index]} {masses(each.bracket)} {sigmas(open)} {sigmas(sealed)}",
      "{score.verdict} {signed(score.gain)} {@truth_word(each.bracket)}",
      "{best_bumps.count(best => best >= open)} in {best_bumps.size}",
    ]

    lines.push(cells.join(" "))
  }

  lines
}

fn Model.particle_lines(self) -> List<Text> {
  if @truth.particles.is_empty() {
    return ["There was no particle. Every bump in this hunt was chance."]
  }

  @truth.particles.map(particle => {
    peak = peak_of(particle)
    open = sigmas(@measure(:open, peak).sigma)
    sealed = sigmas(@measure(:sealed, peak).sigma)
    fate = @fate_words(particle)
    "★ Real particle at {200 + particle.center} GeV ({open} open, {sealed} sealed): {fate}"
  })
}

// Checks the debriefing once the first ten batches of noise are in.
fn Model.read_debriefing(edit self, credibility: Int) {
  _ = @game.press(late_keys)
  @game.session.advance(25ms)
  frame = @game.frame()
  rows = frame.runs()
  lines = rows.map(row => words_of(row))
  score = "{@title()} debriefing credibility {@credibility} → {credibility}"
  expect if @place is none { lines[0].starts_with("{score} ") } else { lines[0] == score }

  best_bumps = @best_bumps(10)
  expect @game.app.trials?.best_bumps == best_bumps
  title = lines.find("The best bump in each of 10 batches of pure noise") else panic("no title")
  expect lines[1..title].filter(line => not line.is_empty())
    == @outcome_lines(best_bumps) + @particle_lines()

  var plot = Frame.new((frame.columns, frame.rows - title - 3))
  noise_chart.draw(edit plot, best_bumps, @claims.map(each => @measure(:open, each.bracket).sigma))
  for row, runs in plot.runs() { expect rows[title + 1 + row] == runs }
}

// Looks at both batches after each move.
fn Model.review(edit self, credibility: Int, moves: [Steer]) {
  targets = @brackets() + @peaks().filter(peak => not @brackets().has(peak))
  _ = @game.press("v")
  for move in moves + [:visit] {
    @steer(move, targets)
    for side in [Side.sealed, :open] {
      _ = @expect_plot(side, "credibility {credibility}", @peaks())
      _ = @game.press("1x2u" + "b")
    }
  }
}

// Plays from unsealing to the end, and returns the credibility that's left.
fn Model.finish(edit self, moves: [Steer]) -> Int {
  credibility = @hear_verdicts()
  @read_debriefing(credibility)
  @review(credibility, moves)
  credibility
}

type Steps = List<Step> where it.size <= 16
type Steering = List<Steer> where it.size <= 4

test "every screen agrees with a plain model" (
  seed: u32,
  extra: (u8, u8),
  steps: Steps,
  moves: Steering,
) {
  set_time_limit(120s)
  var model = Model.new(Game.new(seed, (80 + extra.0 % 64, 24 + extra.1 % 16)))
  for step in steps { model.search(step) }
  _ = model.finish(moves)
}

// These all fall within 200 GeV, so that they often overlap or are too near several claims at once.
data Attempt { start: Place, size: Span, bet: Bet, is_withdrawal: Bool }

type Place = Int where 0 <= it < 176
type Span = Int where 1 <= it <= 24
type Attempts = List<Attempt> where it.size <= 12

test "crowded claims are accepted, refused and withdrawn as the model says" (attempts: Attempts) {
  set_time_limit(120s)
  var model = Model.new(Game.new(4))
  for attempt in attempts {
    model.search(:aim(Bracket { start: attempt.start, end: attempt.start + attempt.size }))
    model.search(if attempt.is_withdrawal { :withdraw } else { :stake(attempt.bet) })
  }
}

// A bracket that has one end `offset` channels from a particle's mass. Brackets that are drawn from
// the whole spectrum seldom come near one.
data Shot { particle: u8, offset: Offset, size: Width, goes_up: Bool }

type Offset = Int where -40 <= it <= 40
type Width = Int where 1 <= it <= 128
type Shots = List<Shot> where it.size <= 5

fn Model.claim_beside_particle(edit self, shot: Shot) {
  if @truth.particles.is_empty() { return }
  at = @truth.particles[shot.particle % @truth.particles.size].center + shot.offset
  (start, end) = if shot.goes_up { (at, at + shot.size) } else { (at - shot.size, at) }
  @search(:aim(Bracket { start: max(start, 0), end: min(end, 4096) }))
  @search(:stake(:small))
}

test "the debriefing agrees with the model about claims on and around the particles" (
  seed: u32,
  shots: Shots,
) {
  set_time_limit(120s)
  var model = Model.new(Game.new(seed))
  for shot in shots { model.claim_beside_particle(shot) }
  model.read_debriefing(model.hear_verdicts())
}

// Hunt 183 has a wide particle, a narrow one and one in between.
test "the debriefing agrees with the model at each step from a particle's mass to beyond its edge" {
  set_time_limit(120s)
  (offset, goes_up) = (each(-17..=17), each(false, true))
  var model = Model.new(Game.new(183))
  for particle in [u8(2), 0, 1] {
    model.claim_beside_particle(Shot { particle, offset, size: 40, goes_up })
  }

  model.read_debriefing(model.hear_verdicts())
}

// In a real hunt, a claim barely moves the background, so a fit that took one in could pass. These
// particles are large enough to move every number.
test "every screen agrees with the model when the claims hold huge bumps" {
  set_time_limit(120s)
  var game = Game.new(4)
  game.app.hunt = hunt.with_particles(game.app.hunt, [
    Particle { center: 600, spread: 5.0, collisions: 20_000.0 },
    Particle { center: 2000, spread: 15.0, collisions: 10_000.0 },
    Particle { center: 3500, spread: 5.0, collisions: 300.0 },
  ])

  // B and D are on the two edges of one particle. C is on nothing, and E is inconclusive.
  var model = Model.new(game)
  for (start, end) in [(560, 640), (2022, 2044), (1000, 1128), (1966, 1980), (3488, 3497)] {
    model.search(:aim(Bracket { start, end }))
    model.search(:stake(:small))
  }

  model.search(:steer(:jump_left))
  credibility = model.finish(List.filled(8, Steer.visit))
  expect credibility == 10 + 4 + 4 - 2 + 4 + 0
}

test "the screens agree with the model when a claim is withdrawn from among others" {
  var model = Model.new(Game.new(4))
  particle = Bracket { start: 3732, end: 3756 }
  for step in [
    Step.stake(:small),
    :steer(:to_start),
    :stake(:medium),
    :aim(particle),
    :stake(:medium),
  ] {
    model.search(step)
  }

  model.search(:steer(:to_start))
  model.search(:withdraw)
  expect model.claims.size == 2 and model.claims[1].bracket == particle
  expect model.finish([]) == 10 - 2 + 6
}

test "the readout lights up at exactly 3 sigma" {
  var model = Model.new(Game.new(4))
  sigma = each(29, 30)
  brackets = List.filled_by(100, size => Bracket { start: 3732, end: 3733 + size })
  target = brackets.first_where(bracket => model.measure(:open, bracket).sigma == sigma)
  model.search(:aim(target else panic("the particle's bump fades as the bracket grows")))
}

test "the next hunt has its own batches, particles and noise" {
  var first = Model.new(Game.new(each(3, 9, 4_294_967_295)))
  first.search(:steer(:jump_right))
  first.search(:stake(:large))
  _ = first.finish([])
  _ = first.game.press("vn")

  var next = Model { ..Model.new(Game.new(first.seed +% 1)), game: first.game }
  next.search(:stake(:medium))
  _ = next.finish([])
}

// Returns the hunt's line in the record.
fn Model.entry(self, after: Int) -> Text {
  confirmed = @claims.filter(each => @measure(:sealed, each.bracket).sigma >= 30)
  particles = @truth.particles
  found = particles.count(particle => confirmed.any(each => holds_mass(each.bracket, particle)))
  "{@seed} {@claims.size} {confirmed.size} {found} of {particles.size} {@credibility} → {after}"
}

// The present hunt's line has only what the player already knows, until it's unsealed.
fn Model.sealed_entry(self) -> Text { "{@seed} {@claims.size} ? ? of ? {@credibility} → ?" }

const endings: List<(Int, Text, Text)> = [
  (1, "0–1", "You leave physics for finance."),
  (10, "2–10", "Your contract is not renewed."),
  (29, "11–29", "You get tenure."),
  (49, "30–49", "You are offered a chair."),
  (Int.max_value(), "50 or more", "Stockholm is on the phone."),
]

// Returns the record's lines after its hunts, down to its keys. `final` is what the present hunt
// left, if it's unsealed.
fn Model.record_ending(self, final: Int?, way_back: Str) -> List<Text> {
  listed: List<Text> = ["credibility ending"] + endings.map(((_, range, text)) => "{range} {text}")
  keys = "Esc {way_back} q quit"
  after = final else return ["This hunt's results are still sealed."] + listed + [keys]
  if @place == 5 or after < 2 {
    own = endings.first_where(((most, _, _)) => after <= most) else panic("the last has no limit")
    return ["Your career is over. {own.2}", keys]
  }

  ["You take {after} credibility to the next hunt."] + listed + ["Enter next hunt {keys}"]
}

// Opens the record with r, reads all of it, and closes it with `key`.
fn Model.read_record(edit self, entries: [Text], final: Int?, way_back: Str, key: Str) {
  before = (@game.frame().runs(), @game.app.lens, io.read("saves/career"))
  _ = @game.press("r")
  lines = @game.frame().runs().map(row => words_of(row)).filter(line => not line.is_empty())
  expect lines[2..] == entries + @record_ending(final, way_back)
  _ = @game.press(key)
  expect (@game.frame().runs(), @game.app.lens, io.read("saves/career")) == before
}

// A claim on a particle's peak, if the hunt has that many particles, and otherwise on chance.
data Wager { target: Target, bet: Bet }

type Target = Int where 0 <= it < 6
type Wagers = List<Wager> where it.size <= 7

// The model takes each hunt's data from a single hunt, so this compares their verdicts too.
fn play_career(first_hunt: u32, columns: Int, plan: [Wagers]) -> Int {
  var game = Game.career(first_hunt, (columns, 24)), credibility = 10, record = List<Text>()
  for done, wagers in plan {
    _ = game.press("\r")
    single = Model.new(Game.new(first_hunt +% u32(done)))
    var model = Model { ..single, game, credibility, place: done + 1 }
    for wager in wagers {
      chance = Bracket { start: 600 * wager.target, end: 600 * wager.target + 16 }
      model.search(:aim(model.peaks().get(wager.target) else chance))
      model.search(:stake(wager.bet))
    }

    // Steering clears any notice, as r would.
    model.search(:steer(:finer))
    model.read_record(record + [model.sealed_entry()], none, "search", "r")

    credibility = model.finish([])
    record.push(model.entry(credibility))
    model.read_record(record, credibility, "view the data", "\x1b")
    _ = model.game.press("v")
    model.read_record(record, credibility, "debriefing", "r")
    screen = model.game.press("n")
    expect model.game.frame().runs()[3..3 + record.size].map(row => words_of(row)) == record
    expect screen.contains("Your career is over.") == (done == 4 or credibility < 2)

    game = Game.career(none, (columns, 24))
    expect game.press("n") == screen
    if credibility < 2 { break }
  }

  credibility
}

type Plan = List<Wagers> where it.size <= 5

test "every screen of a career agrees with the model" (seed: u32, extra: u8, plan: Plan)
    with Fs, Disk, FileInfo, FileControl = FakeDisk.new() {
  set_time_limit(120s)
  _ = play_career(seed, 80 + extra % 32, plan)
}

test "so does every screen of a career with plenty to stake"
    with Fs, Disk, FileInfo, FileControl = FakeDisk.new() {
  set_time_limit(120s)
  loud = List.filled_by(6, target => Wager { target, bet: :large })
  quiet = List.filled_by(6, target => Wager { target, bet: :small })
  expect play_career(4, 80, [copy loud[..1], copy loud[..2], loud, quiet, loud]) >= 2
}
