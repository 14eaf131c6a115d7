// Makes every kind of change in any order, beside a plain model that knows entries by name.
import random
import ./entries { Entry }
import ./gauge { questions_left }
import ./helpers { is_judged, most_by_halving, numbered_entries, ranked_names, reopen, shown_names }
import ./judging { Judging, Side }
import ./progress
import ./renames { Renames }
import ./restoring

type Step =
  | pick(Side)
  | undo
  | correct(nth: u8)
  | toggle(nth: u8)
  | add
  | remove(nth: u8)
  | rename(nth: u8)

type Steps = List<Step> where it.size <= 60
type Count = Int where 1 <= it <= 8

type Standing { winner: Text, loser: Text, shown: (Text, Text) }

type Model {
  listed: List<Entry>,
  standing: List<Standing> = [],
  withdrawn: List<Text> = [],
  // The most questions left, while entries that joined a finished ranking are being placed.
  allowance: Int? = none,
  // Those that were withdrawn with no other change since, the newest last.
  just_withdrawn: List<Text> = [],
}

fn leads_down(standing: [Standing], from: Str, to: Str) -> Bool {
  standing.any(answer => {
    answer.winner == from and (answer.loser == to or leads_down(standing, answer.loser, to))
  })
}

fn Model.remaining(self) -> List<Text> {
  @listed.map(entry => copy entry.name).filter(name => not @withdrawn.has(name))
}

fn Model.allow_for_one_more(edit self) {
  @allowance = @allowance.map(left => left + most_by_halving(@remaining().size, 1))
}

fn Model.take_back(edit self, edit judging: Judging, at: Size, is_undo: Bool) {
  var others = copy @standing, is_refused = false
  Standing { winner, loser, shown } = others.remove(at)
  before = copy judging
  (if is_undo { judging.take_back() } else { judging.correct(at) }) catch _ { is_refused = true }
  expect is_refused
    == (@withdrawn.has(winner) or @withdrawn.has(loser) or leads_down(others, winner, loser))
  if is_refused {
    expect judging == before
  } else {
    expect shown_names(judging) == shown
    @standing = others
    @allowance = none
    @just_withdrawn = []
  }
}

fn Model.toggle(edit self, edit judging: Judging, entry: Size) {
  before = copy judging
  name = before.entries[entry].name
  if @withdrawn.has(name) {
    // This puts everything back, even where that costs more than halving.
    if @just_withdrawn.pop() == name { @allowance = none } else { @just_withdrawn = [] }
    @allow_for_one_more()
    @withdrawn.retain(other => other != name)
    judging.reinstate(entry)
  } else if @remaining().size == 1 {
    expect judging.withdraw(entry) fails :last_remaining(_)
  } else {
    @withdrawn.push(name)
    @just_withdrawn.push(name)
    @allowance = none
    judging.withdraw(entry)
    if before.stage is :ranked(ranking) {
      expect judging.stage == :ranked(ranking.filter(other => other != entry))
    }

    var back = copy judging
    back.reinstate(entry)
    expect back == before
  }
}

fn Model.rename(edit self, edit judging: Judging, line: Size, new_name: Str) {
  old_name = replace(edit @listed[line].name, new_name)
  for edit answer in @standing {
    if answer.winner == old_name { answer.winner = new_name }
    if answer.loser == old_name { answer.loser = new_name }
    if answer.shown.0 == old_name { answer.shown.0 = new_name }
    if answer.shown.1 == old_name { answer.shown.1 = new_name }
  }

  if @withdrawn.find(old_name) is some(at) { @withdrawn[at] = new_name }
  if @just_withdrawn.find(old_name) is some(at) { @just_withdrawn[at] = new_name }

  before = copy judging
  judging = restoring.restore(progress.encode(before), @listed, Renames.of([(old_name, new_name)]))
  expect judging.stage == before.stage and judging.reopened == before.reopened
  expect judging.lineup == before.lineup and questions_left(judging) == questions_left(before)
}

fn Model.apply(edit self, edit judging: Judging, step: Step, number: Int) {
  match step {
    :pick(side) => if judging.stage is :asking(_) {
      (left, right) = shown_names(judging)
      (winner, loser) = if side is :left { (left, right) } else { (right, left) }
      @standing.push(Standing { winner, loser, shown: (left, right) })
      @allowance = @allowance.map(most => most - 1)
      @just_withdrawn = []
      judging.pick(side)
    }
    :undo => if not @standing.is_empty() { @take_back(edit judging, @standing.size - 1, true) }
    :correct(nth) => if not @standing.is_empty() {
      @take_back(edit judging, nth % @standing.size, false)
    }
    :toggle(nth) => @toggle(edit judging, nth % @listed.size)
    :add => {
      @allow_for_one_more()
      @listed.push(Entry { name: "Late {number}" })
      reopen(edit judging, @listed)
    }
    :remove(nth) => {
      name = copy @listed[nth % @listed.size].name
      others = @listed.filter(entry => entry.name != name)
      if @withdrawn.has(name) {
        expect restoring.restore(progress.encode(judging), others) fails :missing_withdrawn(_)
        return
      }

      if is_judged(judging, name) or @remaining() == [name] { return }

      @allowance = none
      @listed = others
      reopen(edit judging, @listed)
    }
    :rename(nth) => @rename(edit judging, nth % @listed.size, "Renamed {number}")
  }
}

fn Model.check(edit self, judging: Judging) {
  expect judging.answers.given.size == @standing.size
  for at, answer in judging.answers.given {
    expect judging.name_of(answer.winner) == @standing[at].winner
    expect judging.name_of(answer.loser) == @standing[at].loser
  }

  expect judging.lineup.withdrawn.map(entry => copy judging.entries[entry].name) == @withdrawn
  if judging.stage is :asking(_) {
    (left, right) = shown_names(judging)
    expect not @withdrawn.has(left) and not @withdrawn.has(right)
    expect not leads_down(@standing, left, right) and not leads_down(@standing, right, left)
    expect @allowance != 0
  } else {
    ranked = ranked_names(judging)
    expect ranked.sorted() == @remaining().sorted()
    for place in 1..ranked.size {
      expect leads_down(@standing, ranked[place - 1], ranked[place])
    }

    @allowance = 0
  }

  var reopened = copy judging
  reopen(edit reopened, @listed)
  expect reopened == judging
}

fn check_steps(count: Size, seed: u32, steps: [Step]) {
  var model = Model { listed: numbered_entries(count) }
  var judging = Judging.new(model.listed, seed)
  for number, step in steps {
    model.apply(edit judging, step, number)
    model.check(judging)
  }
}

test "any mix of picks, undos, corrections, withdrawals and edits agrees with the model" (
  count: Count,
  seed: u32,
  steps: Steps,
) {
  check_steps(count, seed, steps)
}

// Generated lists seldom have enough picks to finish a ranking.
test "long contests that are finished and reopened many times agree with the model" {
  set_time_limit(120s)
  seed = each(0..300)
  var lots = random.new(seed)
  steps: List<Step> = List.filled_by(85, _ => {
    nth = u8(lots.below(256))
    match lots.below(13 + seed % 20) {
      0 => Step.undo
      1 | 2 => :correct(nth)
      3..=6 => :toggle(nth)
      7 => :add
      8 => :remove(nth)
      9 => :rename(nth)
      else => :pick(Side.all[nth % 2])
    }
  })

  check_steps(2 + seed % 7, u32(seed), steps)
}
