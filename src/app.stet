// The state of the interface, and what the player can do to it.
import ./career { Career }
import ./career_file { CareerFile, Opened, Unsaved }
import ./figures { letter }
import ./hunt { Hunt, Refusal, Results, Seed }
import ./lens { Lens }
import ./noise { Trials }
import ./spectrum { Bracket }
import ./stakes { Stake, Venue, least_gap }

// `question` asks whether to unseal. The stakes are then tested one by one. `suspense` shows one in
// the open batch for a moment, so that the player sees it stand or melt when `verdict` shows the
// same range in the sealed batch. The record closes to the screen that it was opened from.
pub type Screen =
  | briefing
  | search
  | question
  | suspense(index: Size)
  | verdict(index: Size)
  | debriefing
  | review(shows_sealed: Bool)
  | record(opened_from: Screen)

// A single hunt is never saved, and carries nothing to the next.
pub type Mode = single_hunt | career(CareerFile)

// `notice` says why the last key did nothing. The noise `trials` begin at unsealing.
pub data App {
  hunt: Hunt,
  mode: Mode,
  lens: Lens,
  screen: Screen = :search,
  notice: Text = "",
  trials: Trials? = none,
}

pub fn App.new(take hunt: Hunt, take mode: Mode) -> App { App { hunt, mode, lens: Lens.new() } }

pub fn App.is_career(self) -> Bool { @mode is :career(_) }

// In a career, the file has all that the screens are about to show.
spec fn App.is_saved(self) -> Bool {
  if @mode is :career(file) { file.holds(@hunt) } else { true }
}

// A career that was saved goes on being saved, and no hunt that was unsealed is dropped or has its
// claims changed. A single hunt never becomes a career.
pub spec fn App.keeps_career_of(self, earlier: App) -> Bool {
  :career(was) = earlier.mode else return @mode is :single_hunt
  if earlier.is_saved() {
    @is_saved() and @mode is :career(now) and now.progress().keeps_locked(was.progress())
  } else {
    true
  }
}

// The hunt, the place on the chart and the file are the same, and so is the screen, once the record
// is closed.
pub spec fn App.is_same_behind_record(self, earlier: App) -> Bool {
  identical(@hunt, earlier.hunt)
    and @lens == earlier.lens
    and identical(@mode, earlier.mode)
    and (@screen == earlier.screen
      or @screen == :record(earlier.screen)
      or earlier.screen == :record(@screen))
}

// The hunt is sealed, and has no claims and no noise.
pub spec fn App.is_fresh(self) -> Bool {
  not @hunt.is_unsealed and @hunt.stakes.is_empty() and @trials is none
}

pub type Start = single_hunt(Seed) | new_career(Opened) | resumed_career(Opened)

// A game opens on the rules unless it's resumed, and a hunt that was unsealed skips its verdicts.
pub fn App.start(take start: Start) -> App {
  claim if start is :new_career(opened) | :resumed_career(opened) {
    identical(result.hunt, opened.current) and identical(result.mode, :career(opened.file))
  }

  claim if result.hunt.results() is some(results) {
    result.trials is some(trials) and identical(trials.quiet.background, results.nature.background)
  }

  is_resumed = start is :resumed_career(_)
  var app = match take start {
    :single_hunt(seed) => App.new(Hunt.new(seed), :single_hunt)
    :new_career(opened) | :resumed_career(opened) => App.new(opened.current, :career(opened.file))
  }

  if not is_resumed { app.screen = :briefing }
  if app.hunt.results() is some(results) {
    app.trials = Trials.new(results.nature, app.hunt.seed)
    app.screen = :debriefing
  }

  app
}

// A hunt is changed on a copy, which takes its place here, once a career's file has it. Returns
// false if it couldn't be saved.
fn App.adopt(edit self, take changed: Hunt) -> Bool {
  claim result == CareerFile.save never failed
  claim identical(@hunt, if result { changed } else { old @hunt })

  if edit @mode is :career(file) {
    if not save(edit file, file.career, changed, edit @notice) { return false }
  }

  @hunt = changed
  true
}

// Returns false if it couldn't save, and says why in `notice`.
fn save(edit file: CareerFile, take career: Career, current: Hunt, edit notice: Text) -> Bool {
  file.save(career, current) catch problem {
    notice = notice_for(problem)
    return false
  }

  true
}

table notice_for(problem: Unsaved) -> Str {
  :failed   => "Couldn't save, so nothing has changed."
  :moved_on => "Your career has moved on in another window. Quit and resume it."
}

pub fn App.stake(edit self, venue: Venue) {
  claim @hunt.continues(old @hunt)
  claim @keeps_career_of(old self)

  // What's claimed is the range on the screen, and only the hunt's rules can refuse it.
  claim Hunt.stake called
  claim before Hunt.stake(_, stake) { stake == Stake { bracket: (old @lens).bracket(), venue } }
  claim if Hunt.stake failed or CareerFile.save failed {
    @hunt.stakes == (old @hunt).stakes
  } else {
    @hunt.stakes == (old @hunt).stakes + [Stake { bracket: (old @lens).bracket(), venue }]
  }

  var changed = copy @hunt
  changed.stake(Stake { bracket: @lens.bracket(), venue }) catch refusal {
    return @explain(refusal)
  }

  _ = @adopt(changed)
}

// Withdraws the first stake that the bracket overlaps.
pub fn App.withdraw(edit self) {
  claim @hunt.continues(old @hunt)
  claim @keeps_career_of(old self)

  if @hunt.find_overlap(@lens.bracket()) is some(index) {
    var changed = copy @hunt
    changed.withdraw(index) catch refusal { return @explain(refusal) }
    _ = @adopt(changed)
  } else {
    @notice = "There's no claim in the bracket. Tab goes to one."
  }
}

fn App.explain(edit self, refusal: Refusal) {
  @notice = match refusal {
    :locked => "Your claims are locked."
    :overlaps(index) => "That overlaps claim {letter(index)}. Press x to withdraw it first."
    :too_near(index) =>
      "That's too near claim {letter(index)}. Leave {least_gap} GeV between claims."
    :too_costly => "You have only {@hunt.unspent()} credibility left to stake."
    :too_many => "Five claims is the most in one hunt."
  }
}

pub fn App.can_open_record(self) -> Bool {
  @is_career() and @screen is :search | :debriefing | :review(_)
}

pub fn App.open_record(edit self) {
  proved require @can_open_record()

  @screen = :record(@screen)
}

// Returns the real particles' ranges, once the player may know them.
pub fn App.revealed_peaks(self) -> List<Bracket> {
  if @screen is not :review(_) { return [] }
  @results().nature.particles.map(particle => particle.peak())
}

// Goes round the stakes, and in the review the particles too.
pub fn App.visit_next(edit self) {
  var targets = @hunt.brackets()
  for peak in @revealed_peaks() { targets.push_unique(peak) }
  if targets.is_empty() { return }

  next = if targets.find(@lens.bracket()) is some(index) { (index + 1) % targets.size } else { 0 }
  @lens.aim_at(targets[next])
}

pub fn App.unseal(edit self) {
  claim @hunt.continues(old @hunt)
  claim @keeps_career_of(old self)
  claim @hunt.stakes == (old @hunt).stakes
  claim @hunt.is_unsealed or CareerFile.save failed
  claim @screen is :search | :suspense(_) | :debriefing

  // The noise has this hunt's own background.
  claim CareerFile.save failed
    or (@trials is some(trials)
      and @hunt.results() is some(results)
      and identical(trials.quiet.background, results.nature.background))

  var changed = copy @hunt
  changed.unseal()
  if not @adopt(changed) {
    @screen = :search
    return
  }

  @trials = Trials.new(@results().nature, @hunt.seed)
  @test_stake(0)
}

pub fn App.results(self) -> Results { @hunt.results() else panic("the hunt has been unsealed") }

// Goes on to the stake at this position, or to the debriefing if there are no more.
pub fn App.test_stake(edit self, index: Size) {
  if @hunt.stakes.get(index) is some(stake) {
    @lens.aim_at(stake.bracket)
    @screen = :suspense(index)
  } else {
    @screen = :debriefing
  }
}

// The rules on `view.show` make an exception for this and `next_career_hunt`, so each claims what
// it reads and what it leaves.
pub fn App.next_single_hunt(edit self) {
  proved require @mode is :single_hunt

  claim @mode is :single_hunt and @is_fresh() and Hunt.results never called

  self = App.new(Hunt.new(@hunt.seed +% 1), :single_hunt)
}

// The present hunt joins the record and the next takes its place, once the file has them both.
pub fn App.next_career_hunt(edit self) {
  proved require @mode is :career(kept) and kept.career.can_go_on(@hunt)

  claim @keeps_career_of(old self)
  claim before Hunt.results(read) { identical(read, old @hunt) }

  // It starts with exactly what this one left.
  claim if CareerFile.save failed {
    identical(@hunt, old @hunt)
  } else {
    @is_fresh()
      and (old @hunt).results() is some(results)
      and @hunt.credibility == results.credibility()
  }

  :career(file) = edit @mode else panic("it's a career")
  var career = copy file.career
  next = career.go_on(@hunt)
  if save(edit file, career, next, edit @notice) { self = App.new(next, @mode) }
}
