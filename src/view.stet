// What the screen shows, and what each key does. This runs again after every key, so the state
// changes only inside a handler.
import extra/term_ui as ui
import extra/tui { Color, Run, Style }
import ./app { App }
import ./entries { Entry, without_soft_hyphens }
import ./evidence { Evidence }
import ./gauge { questions_left }
import ./judging { Judging, Refusal }
import ./merge_insertion { Pair }
import ./results { describe_answer, describe_numbered, describe_place, withdrawn_mark }
import ./storage

const left_title = "← Left"
const right_title = "Right →"
const decisive_mark = "▸"

const entry_name = Style { color: :cyan, bold: true }
const strong = Style { bold: true }
const muted = Style { dim: true }
const success = Style { color: :green }
const caution = Style { color: :yellow }
const alarm = Style { color: :red, bold: true }

pub fn show(edit app: App) {
  claim never uses files except [
    App.pick,
    App.take_back,
    App.correct,
    App.withdraw,
    App.reinstate,
    App.save_results,
    App.are_results_out_of_date,
  ]
  claim never uses App.new

  ui.column(padding: (1, 0), () => {
    match copy app.listing {
      some(:answers(positions)) => answers_screen(edit app, positions)
      some(:entries) => entries_screen(edit app)
      none => contest_screen(edit app)
    }

    if is_letter_pressed('q') { ui.quit() }
  })
}

fn contest_screen(edit app: App) {
  match copy app.judging.stage {
    :asking(pair) => question_screen(edit app, pair)
    :ranked(ranking) => ranking_screen(edit app, ranking)
  }

  if is_letter_pressed('u') or is_backspace_pressed() { app.take_back() }
  if is_letter_pressed('a') { app.list_answers() }
  if is_letter_pressed('w') { app.list_entries() }
}

// Caps Lock may be on.
fn is_letter_pressed(small: Char) -> Bool {
  ui.is_pressed(:char(small)) or ui.is_pressed(:char(small.upper_ascii()))
}

// Some terminals send it as Ctrl-H.
fn is_backspace_pressed() -> Bool {
  ui.is_pressed(:backspace) or ui.is_pressed(:char('h'), mods: :ctrl)
}

fn heading(text: Str, app: App) {
  ui.row(gap: 2, () => {
    ui.label(text, style: strong)
    ui.label(shown_path(app.entries_path), style: muted, align: :right, width: :fill)
  })
}

fn shown_path(path: Path) -> Text { without_soft_hyphens(path.display()) }

fn question_screen(edit app: App, pair: Pair) {
  heading("Which is better?", app)

  // Naming this after the pair starts each question's cards from the top.
  ui.component("{pair}", () => ui.row(gap: 2, () => {
    entry_card(left_title, app.judging.entries[pair.first])
    entry_card(right_title, app.judging.entries[pair.second])
    if ui.is_pressed(:up) { scroll_cards(-1) }
    if ui.is_pressed(:down) { scroll_cards(1) }
  }))

  gauge(app.judging)
  notice_line(app)
  key_line([
    ("← →", "pick the better"),
    ("↑ ↓", "scroll"),
    ("a", "answers"),
    ("w", "withdraw"),
    ("u", "undo"),
    ("q", "quit"),
  ])
  if ui.is_pressed(:left) { app.pick(:left) }
  if ui.is_pressed(:right) { app.pick(:right) }
}

// Both cards have the same style, so that neither draws the eye.
fn entry_card(title: Str, entry: Entry) {
  ui.panel(title, width: :fill, height: :fill, padding: (1, 0), () => {
    ui.scroll(title, takes_focus: false, () => ui.column(gap: 1, () => {
      ui.text(entry.shown_name(), style: entry_name)
      show_note(entry)
    }))
  })
}

fn show_note(entry: Entry) {
  note = entry.shown_note()
  if not note.is_empty() { ui.text(note) }
}

fn scroll_cards(rows: Int) {
  for title in [left_title, right_title] { ui.scroll_by(title, rows) }
}

fn gauge(judging: Judging) {
  answered = judging.answers.given.size
  left = questions_left(judging)
  ui.row(gap: 2, () => {
    ui.label("{answered} answered")
    ui.progress_bar(answered, answered + left, style: success)
    ui.label("about {left} to go")
  })
}

fn ranking_screen(edit app: App, ranking: [Size]) {
  heading("Ranked in {app.judging.answers.given.size.with_noun("answer", "answers")}", app)
  ui.row(gap: 1, () => {
    ui.panel("Ranking", width: :percent(40), () => {
      app.selected = ui.list("ranking", ranking.size, app.selected, place => {
        ui.label(describe_place(app.judging, ranking, place))
      })
    })

    // Naming this after the place starts each entry's answers from the top.
    ui.component("{app.selected}", () => place_panel(app.judging, ranking, app.selected))
  })

  if app.are_results_out_of_date() { ui.text("The saved results are out of date", style: caution) }
  notice_line(app)
  key_line([
    ("↑ ↓", "browse"),
    ("Tab", "switch"),
    ("s", "save results"),
    ("a", "answers"),
    ("w", "withdraw"),
    ("u", "undo"),
    ("q", "quit"),
  ])
  if is_letter_pressed('s') { app.save_results() }
}

fn place_panel(judging: Judging, ranking: [Size], place: Size) {
  entry = judging.entries[ranking[place]]
  ui.panel("Why it's number {place + 1}", width: :fill, padding: (1, 0), () => {
    ui.scroll("why", () => ui.column(gap: 1, () => {
      ui.text(entry.shown_name(), style: entry_name)
      evidence_list(judging, ranking, place)
      show_note(entry)
    }))
  })
}

fn evidence_list(judging: Judging, ranking: [Size], place: Size) {
  if judging.entries.size == 1 { return ui.text("It's the only entry.") }

  if place > 0 { chain_to_neighbor(judging, ranking, place, place - 1) }
  if place + 1 < ranking.size { chain_to_neighbor(judging, ranking, place, place + 1) }
  ui.column(() => {
    for found in evidence.for_place(judging.answers.given, ranking, place) {
      evidence_row(found, match found.opponent_place {
        some(other) => describe_place(judging, ranking, other)
        none => "withdrawn {judging.shown_name_of(found.opponent)}"
      })
    }
  })

  if ranking.size == 1 { return ui.text("It's the only entry remaining.") }

  ui.text("The answers marked {decisive_mark} fix its place.", style: muted)
}

fn chain_to_neighbor(judging: Judging, ranking: [Size], place: Size, neighbor: Size) {
  (above, below) = (ranking[min(place, neighbor)], ranking[max(place, neighbor)])
  chain = evidence.chain_between(judging.answers.given, above, below) else return
  side = if place < neighbor { "Above" } else { "Below" }
  ui.column(() => {
    ui.text("{side} {judging.shown_name_of(ranking[neighbor])}, by these answers:")
    for at in chain {
      ui.row(gap: 1, style: strong, () => {
        ui.label(decisive_mark)
        ui.text(describe_numbered(judging, at), width: :fill)
      })
    }
  })
}

fn evidence_row(found: Evidence, opponent: Str) {
  (verb, color) = if found.is_win { ("Beat   ", Color.green) } else { ("Lost to", Color.red) }
  ui.row(gap: 1, style: Style { bold: found.is_decisive }, () => {
    ui.label(if found.is_decisive { decisive_mark } else { " " })
    ui.label(verb, style: Style { color })
    number = Run { text: " (answer {found.number})", style: muted }
    ui.styled_text([Run { text: opponent }, number], width: :fill)
  })
}

fn answers_screen(edit app: App, positions: [Size]) {
  heading("Take back an answer", app)
  ui.with_size((_, rows) => {
    ui.panel("Answers, newest first", () => {
      app.chosen = ui.list("answers", positions.size, app.chosen, row => {
        ui.text(describe_numbered(app.judging, positions[row]))
      })
    })

    if app.notice is some(:refused(:still_settled(_, chain))) {
      // Naming this after the chain starts each one from the top.
      ui.component("{chain}", () => chain_panel(app.judging, chain, 2 * rows / 3))
    }
  })

  list_footer(edit app, "take back")
  if ui.is_pressed(:enter) { app.correct(positions[app.chosen]) }
}

fn chain_panel(judging: Judging, chain: [Size], most_rows: Size) {
  ui.panel("Still settled by (Tab to scroll)", height: :at_most(most_rows), () => {
    ui.scroll("chain", () => {
      for at in chain { ui.text(describe_numbered(judging, at)) }
    })
  })
}

fn entries_screen(edit app: App) {
  heading("Withdraw or reinstate an entry", app)
  ui.panel("Entries", () => {
    app.chosen = ui.list("entries", app.file_order.size, app.chosen, row => {
      entry = app.file_order[row]
      ui.text(app.judging.shown_name_of(entry) + withdrawn_mark(app.judging, entry))
    })
  })

  chosen = app.file_order[app.chosen]
  is_withdrawn = app.judging.is_withdrawn(chosen)
  list_footer(edit app, if is_withdrawn { "reinstate" } else { "withdraw" })
  if ui.is_pressed(:enter) {
    if is_withdrawn { app.reinstate(chosen) } else { app.withdraw(chosen) }
  }
}

fn list_footer(edit app: App, action: Str) {
  notice_line(app)
  key_line([("↑ ↓", "choose"), ("Enter", action), ("Esc", "back"), ("q", "quit")])
  if ui.is_pressed(:escape) { app.close_list() }
}

// `ui.key_help` would spell the arrows out, as in "left pick left".
fn key_line(keys: [(Str, Str)]) {
  var runs = List<Run>()
  for (key, action) in keys {
    if not runs.is_empty() { runs.push(Run { text: "  " }) }
    runs.push(Run { text: key, style: strong })
    runs.push(Run { text: " {action}", style: muted })
  }

  ui.styled_text(runs)
}

fn notice_line(app: App) {
  notice = app.notice else return ui.label("")
  match notice {
    :renamed(old_name, entry) => ui.text(
      "Renamed “{without_soft_hyphens(old_name)}” to “{app.judging.shown_name_of(entry)}”",
      style: success,
    )
    :renamed_several(count) => ui.label("Renamed {count} entries", style: success)
    :picked(answer) => ui.label("You picked {describe_answer(app.judging, answer)}", style: muted)
    :took_back(answer) =>
      ui.label("Took back {describe_answer(app.judging, answer)}", style: caution)
    :withdrew(entry) => ui.label("Withdrew “{app.judging.shown_name_of(entry)}”", style: caution)
    :reinstated(entry) =>
      ui.label("Reinstated “{app.judging.shown_name_of(entry)}”", style: caution)
    :nothing_to_take_back => ui.label("There's no answer to take back", style: caution)
    :no_answers_to_list => ui.label("There are no answers to list", style: caution)
    :refused(refusal) => ui.text(describe_refusal(app.judging, refusal), style: caution)
    :results_saved => ui.text(
      "Saved the results in {shown_path(storage.results_path(app.entries_path))}",
      style: success,
    )
    :results_not_saved(reason) => ui.text("The results couldn't be saved: {reason}", style: alarm)
    :not_saved(reason) =>
      ui.text("That couldn't be saved, so it didn't count: {reason}", style: alarm)
  }
}

fn describe_refusal(judging: Judging, refusal: Refusal) -> Text {
  match refusal {
    :still_settled(answer, _) =>
      "Can't take back {describe_answer(judging, answer)}: other answers still settle it"
    :about_withdrawn(answer) => {
      withdrawn = [answer.winner, answer.loser].filter(entry => judging.is_withdrawn(entry))
      names = withdrawn.map(entry => "“{judging.shown_name_of(entry)}”").join(" and ")
      "Can't take back that answer until you reinstate the withdrawn {names}"
    }
    :last_remaining(entry) =>
      "Can't withdraw “{judging.shown_name_of(entry)}”: it's the last entry remaining"
  }
}
