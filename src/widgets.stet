// Lines, words and keys that any screen may use.
part of view

fn line(take runs: List<Run>) { ui.styled_text(runs, wraps: false) }

fn key_line(keys: [(Str, Str)]) {
  line(keys.flat_map(((key, help)) => [run(" {key}", strong), run(" {help} ", faint)]))
}

fn place_text(mode: Mode) -> Text {
  match mode {
    :single_hunt => ""
    :career(file) => " ({file.career.place()} of {career.hunt_count})"
  }
}

table verdict_run(verdict: Verdict) -> Run {
  :confirmed    => run("CONFIRMED", palette.success)
  :inconclusive => run("INCONCLUSIVE", exciting)
  :refuted      => run("REFUTED", warning)
}

fn is_typed(char: Char) -> Bool { ui.is_pressed(:char(char)) }

fn is_any_pressed(keys: [Key]) -> Bool { keys.any(key => ui.is_pressed(key)) }

fn is_go_on_pressed() -> Bool { is_any_pressed([:enter, :char(' ')]) }
