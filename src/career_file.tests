import system { FakeDisk }
import tasks
import ./stakes { stake_on }

with Fs, Disk, FileInfo, FileControl = FakeDisk.new()

fn new_game() -> Opened { create("career", 4) }

fn resumed(chosen: Seed? = none) -> Opened { resume("career", chosen) else panic("there's a file") }

test "a career is created at once, and resuming it changes nothing" {
  first: Seed = each(4, 77)
  expect resume("career", each(some(first), none)) is none
  created = create("career", first)
  expect created.current.seed == first and created.current.credibility == 10

  before = copy Fs.files
  expect resumed(each(some(first), none)).current.seed == first and Fs.files == before
}

// The file of a new career, after a press conference on 3932–3956.
pub const one_claim_in_hunt_4 = `{"revision":1,"progress":{"first_hunt":4,"earlier":[],"stakes":[{"bracket":{"start":3732,"end":3756},"venue":"press_conference"}],"is_unsealed":false}}`

const in_hunt_5 = `{"revision":4,"progress":{"first_hunt":4,"earlier":[[{"bracket":{"start":3732,"end":3756},"venue":"press_conference"}]],"stakes":[{"bracket":{"start":800,"end":816},"venue":"paper"}],"is_unsealed":false}}`

test "a saved career resumes, but only from its first hunt's number" {
  Fs.write_file("career", in_hunt_5)
  current = resumed(4).current
  expect current.seed == 5 and current.credibility == 17 and current.unspent() == 13
  expect resume("career", 5) fails Unusable.began_at(4)
}

fn expect_refused(contents: Str) {
  Fs.write_file("career", contents)
  expect resume("career", none) fails Unusable.not_a_career
  expect Fs.files.size == 1 and Fs.files["career"] == contents.bytes
}

test "no part of a career passes for a whole one" {
  for size in 0..in_hunt_5.size { expect_refused(in_hunt_5[..size]) }
}

test "nor does a file with something wrong in it" {
  for (right, wrong) in [
    (in_hunt_5, "hello"),
    (in_hunt_5, `{}`),
    (`false}}`, `false}}}`),
    (`,"is_unsealed":false`, ""),
    (`"revision"`, `"credibility":99,"revision"`),
    (`"first_hunt":4`, `"first_hunt":4294967296`),
    (`"paper"`, `"blog"`),
    (`"start":800`, `"start":816`),
    (`"start":800`, `"start":687`),
    (`"start":800`, `"start":-9223372036854775808`),
    (`800,"end":816`, `4090,"end":4097`),
    (`"earlier":[`, `"earlier":[[],[],[],[],`),
  ] {
    expect_refused(in_hunt_5.replace(right, wrong))
  }
}

test "a file that can't be read isn't taken for a missing one" {
  Fs.write_file("career", in_hunt_5)
  Fs.denied = ["career"]
  expect resume("career", none) fails io.Error { reason: :denied, .. }
  expect Fs.files["career"] == in_hunt_5.bytes
}

fn Opened.save(edit self) { @file.save(@file.career, @current) }

fn Opened.save_claim(edit self, low: Int) {
  @current.stake(stake_on(low, low + 16, :seminar))
  @save()
}

test "each save is there to be resumed" {
  var game = new_game()
  game.save_claim(1000)
  game.save_claim(2000)
  expect resumed().current.stakes == game.current.stakes
}

test "a game can't save over another's change, even the same one or one that was undone" {
  var first = new_game(), second = resumed()
  first.save_claim(1000)
  if each(false, true) {
    first.current.withdraw(0)
    first.save()
  }

  before = copy Fs.files
  expect second.save_claim(1000) fails Unsaved.moved_on
  expect second.save() fails Unsaved.moved_on
  expect Fs.files == before
}

test "a file that has vanished isn't made again, and can be saved once it's back" {
  var game = new_game()
  io.rename("career", "elsewhere")
  expect game.save_claim(1000) fails Unsaved.failed
  expect not Fs.files.has("career")
  io.rename("elsewhere", "career")
  game.save()
}

test "whichever call the disk fails, a save either lasts or changes nothing and can be tried again" {
  var game = new_game()
  game.current.unseal()
  Fs.failing_calls = [each(0..40)]
  game.save() catch e {
    expect e == Unsaved.failed and not resumed().current.is_unsealed
    game.save()
  }

  Fs.failing_calls = []
  Disk.restart(each(0..4))
  expect resumed().current.is_unsealed
}

test "on a disk that stops syncing, a save is reported just as the file has it" {
  var game = new_game(), is_saved = true
  game.current.unseal()
  Fs.syncs_before_failure = each(0..3)
  game.save() catch _ { is_saved = false }
  expect resumed().current.is_unsealed == is_saved
}

test "a power cut during a save leaves a whole career, which has the change if that was reported" {
  var game = new_game(), is_saved = true
  game.current.unseal()
  Disk.power_loss_after = each(0..10)
  game.save() catch _ { is_saved = false }
  Disk.restart(each(0..10))
  expect resumed().current.is_unsealed or not is_saved
}

test "of several games that save at the same time, exactly one does" {
  games = [new_game(), resumed(), resumed()]
  problems = simulate(only: [], () => tasks.map_index(3, index => {
    var game = copy games[index], problem: Unsaved? = none
    game.current.stake(stake_on(1000 + index, 1016, :seminar)) catch _ { panic("it's legal") }
    game.save() catch e { problem = e }
    problem
  }))

  expect problems.count(problem => problem == :moved_on) == 2
  winner = problems.find(none) else panic("one was saved")
  expect resumed().current.stakes == [stake_on(1000 + winner, 1016, :seminar)]
}
