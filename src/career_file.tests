import system { FakeDisk }
import tasks

with Fs, Disk, FileInfo, FileControl = FakeDisk.new()

test "a missing file is created at once, at the chosen hunt or else the random one" {
  (chosen, first): (Seed?, Seed) = each((some(4), 4), (none, 77))
  created = open("career", chosen, 77)
  expect created.is_new and created.current.seed == first and created.current.credibility == 10

  before = copy Fs.files
  resumed = open("career", each(some(first), none), 99)
  expect not resumed.is_new and resumed.current.seed == first and Fs.files == before
}

const in_hunt_5 = `{"revision":4,"progress":{"first_hunt":4,"earlier":[[{"bracket":{"start":3732,"end":3756},"venue":"press_conference"}]],"stakes":[{"bracket":{"start":800,"end":816},"venue":"paper"}],"is_unsealed":false}}`

test "a saved career resumes, but only from its first hunt's number" {
  Fs.write_file("career", in_hunt_5)
  current = open("career", 4, 0).current
  expect current.seed == 5 and current.credibility == 17 and current.unspent() == 13
  expect open("career", 5, 0) fails Unusable.began_at(4)
}

fn expect_refused(contents: Str) {
  Fs.write_file("career", contents)
  expect open("career", none, 0) fails Unusable.not_a_career
  expect Fs.files.size == 1 and Fs.files["career"] == contents.bytes
}

test "no part of a career passes for a whole one" {
  for size in 0..in_hunt_5.size { expect_refused(in_hunt_5[..size]) }
}

test "nor does a file with something wrong in it" {
  for (right, wrong) in [
    (in_hunt_5, "hello"),
    (in_hunt_5, `{}`),
    (`false}}`, `false}}}`),
    (`,"is_unsealed":false`, ""),
    (`"revision"`, `"credibility":99,"revision"`),
    (`"first_hunt":4`, `"first_hunt":4294967296`),
    (`"paper"`, `"blog"`),
    (`"start":800`, `"start":816`),
    (`"start":800`, `"start":687`),
    (`"start":800`, `"start":-9223372036854775808`),
    (`800,"end":816`, `4090,"end":4097`),
    (`"earlier":[`, `"earlier":[[],[],[],[],`),
  ] {
    expect_refused(in_hunt_5.replace(right, wrong))
  }
}

test "a file that can't be read isn't taken for a missing one" {
  Fs.write_file("career", in_hunt_5)
  Fs.denied = ["career"]
  expect open("career", none, 0) fails io.Error { reason: :denied, .. }
  expect Fs.files["career"] == in_hunt_5.bytes
}

test "if creating a career fails, it leaves no file" {
  Fs.failing_changes = [each(0..10)]
  _ = open("career", 4, 0) catch _ {
    expect not Fs.files.has("career")
    return
  }

  expect open("career", none, 0).current.seed == 4
}

test "games that start at the same time share one career" {
  games = simulate(only: [], () => tasks.map_index(3, index => open("career", none, Seed(index))))
  expect games.count(game => game.is_new) == 1
  expect games.all(game => game.current.seed == games[0].current.seed)
}
