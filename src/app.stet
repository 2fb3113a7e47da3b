// The state of the interface, and what the player can do to it.
import ./career_file { CareerFile, Opened, Unsaved }
import ./figures { letter }
import ./hunt { Hunt, Refusal, Results, Seed }
import ./lens { Lens }
import ./noise { Trials }
import ./spectrum { Bracket }
import ./stakes { Stake, Venue, least_gap }

// The stakes are tested one by one. `suspense` shows one in the open batch for a moment, so that
// the player sees it stand or melt when `verdict` shows the same range in the sealed batch.
// The record closes to the screen that it was opened from.
pub type Screen =
  | briefing
  | search
  | confirmation
  | suspense(index: Size)
  | verdict(index: Size)
  | debriefing
  | review(shows_sealed: Bool)
  | record(opened_from: Screen)

// `notice` says why the last key did nothing. The noise `trials` begin at unsealing. Only a
// career has a `file`.
pub data App {
  hunt: Hunt,
  lens: Lens,
  screen: Screen = :search,
  notice: Text = "",
  trials: Trials? = none,
  file: CareerFile? = none,
}

pub fn App.new(seed: Seed) -> App { App { hunt: Hunt.new(seed), lens: Lens.new() } }

// In a career, the file has all that the screens are about to show.
pub spec fn App.is_saved(self) -> Bool {
  if @file is some(file) { file.holds(@hunt) } else { true }
}

// A career goes on being saved, and no hunt that was unsealed is dropped or has its claims changed.
pub spec fn App.keeps_career_of(self, earlier: App) -> Bool {
  was = earlier.file else return @file is none
  @is_saved() and @file is some(now) and now.progress().keeps_locked(was.progress())
}

// The hunt, the place on the chart and the file are the same, and so is the screen, once the record
// is closed.
pub spec fn App.is_same_behind_record(self, earlier: App) -> Bool {
  identical(@hunt, earlier.hunt)
    and @lens == earlier.lens
    and identical(@file, earlier.file)
    and (@screen == earlier.screen
      or @screen == :record(earlier.screen)
      or earlier.screen == :record(@screen))
}

pub type Start = single_hunt(Seed) | new_career(Opened) | resumed_career(Opened)

// A game opens on the rules unless it's resumed, and a hunt that was unsealed skips its verdicts.
pub fn App.start(take start: Start) -> App {
  claim if start is :new_career(opened) | :resumed_career(opened) {
    identical(result.hunt, opened.current) and identical(result.file, some(opened.file))
  }

  claim if result.hunt.results() is some(results) {
    result.trials is some(trials) and identical(trials.quiet.background, results.nature.background)
  }

  screen: Screen = if start is :resumed_career(_) { :search } else { :briefing }
  var app = match take start {
    :single_hunt(seed) => App { hunt: Hunt.new(seed), lens: Lens.new(), screen }
    :new_career(opened) | :resumed_career(opened) => App {
      hunt: opened.current,
      lens: Lens.new(),
      screen,
      file: opened.file,
    }
  }

  if app.hunt.results() is some(results) {
    app.trials = Trials.new(results.nature, app.hunt.seed)
    app.screen = :debriefing
  }

  app
}

// A hunt is changed on a copy, which takes its place here, once a career's file has it. Returns
// false if it couldn't be saved.
fn App.adopt(edit self, take changed: Hunt) -> Bool {
  claim result == CareerFile.save never failed
  claim identical(@hunt, if result { changed } else { old @hunt })

  if edit @file is some(file) {
    file.save(file.career, changed) catch problem {
      @notice = notice_for(problem)
      return false
    }
  }

  @hunt = changed
  true
}

table notice_for(problem: Unsaved) -> Str {
  :failed   => "Couldn't save, so nothing has changed."
  :moved_on => "Your career has moved on in another window. Quit and resume it."
}

pub fn App.stake(edit self, venue: Venue) {
  claim @hunt.continues(old @hunt)
  claim if (old self).is_saved() { @keeps_career_of(old self) }

  // What's claimed is the range on the screen, and only the hunt's rules can refuse it.
  claim Hunt.stake called
  claim before Hunt.stake(_, stake) { stake == Stake { bracket: (old @lens).bracket(), venue } }
  claim if Hunt.stake failed or CareerFile.save failed {
    @hunt.stakes == (old @hunt).stakes
  } else {
    @hunt.stakes == (old @hunt).stakes + [Stake { bracket: (old @lens).bracket(), venue }]
  }

  var changed = copy @hunt
  changed.stake(Stake { bracket: @lens.bracket(), venue }) catch refusal {
    return @explain(refusal)
  }

  _ = @adopt(changed)
}

// Withdraws the first stake that the bracket overlaps.
pub fn App.withdraw(edit self) {
  claim @hunt.continues(old @hunt)
  claim if (old self).is_saved() { @keeps_career_of(old self) }

  if @hunt.find_overlap(@lens.bracket()) is some(index) {
    var changed = copy @hunt
    changed.withdraw(index) catch refusal { return @explain(refusal) }
    _ = @adopt(changed)
  } else {
    @notice = "There's no claim in the bracket. Tab goes to one."
  }
}

fn App.explain(edit self, refusal: Refusal) {
  @notice = match refusal {
    :locked => "Your claims are locked."
    :overlaps(index) => "That overlaps claim {letter(index)}. Press x to withdraw it first."
    :too_near(index) =>
      "That's too near claim {letter(index)}. Leave {least_gap} GeV between claims."
    :too_costly => "You have only {@hunt.unspent()} credibility left to stake."
    :too_many => "Five claims is the most in one hunt."
  }
}

pub fn App.can_open_record(self) -> Bool {
  @file is not none and @screen is :search | :debriefing | :review(_)
}

pub fn App.open_record(edit self) {
  proved require @can_open_record()

  @screen = :record(@screen)
}

// Returns the real particles' ranges, once the player may know them.
pub fn App.revealed_peaks(self) -> List<Bracket> {
  if @screen is not :review(_) { return [] }
  @results().nature.particles.map(particle => particle.peak())
}

// Goes round the stakes, and in the review the particles too.
pub fn App.visit_next(edit self) {
  var targets = @hunt.brackets()
  for peak in @revealed_peaks() { targets.push_unique(peak) }
  if targets.is_empty() { return }

  next = if targets.find(@lens.bracket()) is some(index) { (index + 1) % targets.size } else { 0 }
  @lens.aim_at(targets[next])
}

pub fn App.unseal(edit self) {
  claim @hunt.continues(old @hunt)
  claim if (old self).is_saved() { @keeps_career_of(old self) }
  claim @hunt.stakes == (old @hunt).stakes
  claim @hunt.is_unsealed or CareerFile.save failed
  claim @screen is :search | :suspense(_) | :debriefing

  // The noise has this hunt's own background.
  claim CareerFile.save failed
    or (@trials is some(trials)
      and @hunt.results() is some(results)
      and identical(trials.quiet.background, results.nature.background))

  var changed = copy @hunt
  changed.unseal()
  if not @adopt(changed) {
    @screen = :search
    return
  }

  @trials = Trials.new(@results().nature, @hunt.seed)
  @test_stake(0)
}

pub fn App.results(self) -> Results { @hunt.results() else panic("the hunt has been unsealed") }

// Goes on to the stake at this position, or to the debriefing if there are no more.
pub fn App.test_stake(edit self, index: Size) {
  if @hunt.stakes.get(index) is some(stake) {
    @lens.aim_at(stake.bracket)
    @screen = :suspense(index)
  } else {
    @screen = :debriefing
  }
}

pub fn App.start_next_hunt(edit self) {
  claim if (old self).is_saved() { @keeps_career_of(old self) }

  // The claims on `view.show` make an exception for this, so it has to keep the secrets itself.
  claim before Hunt.results(read) { identical(read, old @hunt) }
  claim if CareerFile.save failed
      or (old @file is some(kept) and not kept.career.can_go_on(old @hunt)) {
    identical(@hunt, old @hunt)
  } else {
    not @hunt.is_unsealed and @hunt.stakes.is_empty() and @trials is none
  }

  // A career's next hunt starts with exactly what this one left.
  claim if old @file is not none and not identical(@hunt, old @hunt) {
    (old @hunt).results() is some(results) and @hunt.credibility == results.credibility()
  }

  edit file = @file else {
    self = App.new(@hunt.seed +% 1)
    return
  }

  if not file.career.can_go_on(@hunt) { return }
  var career = copy file.career
  next = career.go_on(@hunt)
  file.save(career, next) catch problem {
    @notice = notice_for(problem)
    return
  }

  self = App { hunt: next, lens: Lens.new(), file: @file }
}
