// Chooses the styles' new fonts, so that few runs need a local override.
//
// Whether some choice serves all the text can be worked out exactly. Where none does, the true
// minimum is a set cover problem, since character styles cut across the tree of paragraph styles.
// So the search then changes one style at a time for as long as that helps.
import ./fallback_styles
import ./plan { Slot, StyleFonts }
import ./policy { Policy }
import ./runs { Run }

data Cost { blocked_runs: Int = 0, overrides: Int = 0, overridden_characters: Int = 0 }

fn Cost.add(edit self, other: Cost) {
  @blocked_runs += other.blocked_runs
  @overrides += other.overrides
  @overridden_characters += other.overridden_characters
}

// What it costs to give a slot one of its options.
data Trial { option: Size, cost: Cost }

fn Trial.beats(self, other: Trial) -> Bool {
  if @cost.blocked_runs != other.cost.blocked_runs {
    return @cost.blocked_runs < other.cost.blocked_runs
  }

  // A form may have more check boxes than sentences, but its body style shouldn't get a symbol
  // font.
  if @cost.overridden_characters > other.cost.overridden_characters { return false }
  (@cost.overrides, @option) < (other.cost.overrides, other.option)
}

// Whether a slot named a licensed font, or inherited one in a shared or an automatic style.
type Role = owner | shared_heir | automatic_heir

// A slot whose font may be changed. An heir's first option is none, which is to go on inheriting.
data Choice {
  slot: Slot,
  role: Role,
  depth: Int,  // How far it is from an owner.
  has_own_text: Bool,
  options: List<Text?>,
  groups: List<Size> = [],
}

// Runs that have the same choices, nearest first, and that the same fonts fit.
data Group { choices: List<Size>, fonts: List<Text>, cost_if_unfit: Cost = Cost {} }

fn Group.must_fit(self) -> Bool { @cost_if_unfit.blocked_runs > 0 }

type Search { choices: List<Choice> = [], groups: List<Group> = [] }

// The option that's picked for each choice.
type Picks = List<Size>

fn Search.new(runs: [Run], policy: Policy) -> Search {
  // A new font in one of these slots would change text that isn't in a licensed font.
  var untouchable = Set<Slot>()
  var with_own_text = Set<Slot>()
  for run in runs {
    if plan.fallback_due(run, policy) is not none { continue }
    is_licensed = plan.rule_of(run, policy) is not none
    for at, slot in plan.slots_of(run) {
      if not is_licensed { _ = untouchable.add(slot) }
      if not run.format.layers[at].is_ancestor { _ = with_own_text.add(slot) }
    }
  }

  var search = Search {}
  var choice_at = Map<Slot, Size>()
  var group_at = Map<(List<Size>, List<Text>), Size>()
  for run in runs {
    rule = plan.rule_of(run, policy) else continue
    fonts = rule.fonts_for(run.needs())
    if fonts.is_empty() { continue }

    slots = plan.slots_of(run)
    var choices = List<Size>()
    for at, slot in slots {
      if untouchable.has(slot) { continue }
      if not choice_at.has(slot) {
        choice_at[slot] = search.choices.size
        search.choices.push(
          Choice.new(
            slot,
            slots.size - 1 - at,
            run.format.layers[at].is_automatic,
            with_own_text.has(slot),
          )
        )
      }

      choices.push(choice_at[slot])
    }

    key = (copy choices, copy fonts)
    if not group_at.has(key) {
      group_at[key] = search.groups.size
      search.add_group(Group { choices, fonts }, rule)
    }

    search.groups[group_at[key]].cost_if_unfit.add(cost_if_unfit(run))
  }

  search
}

table role_of(depth: Int, is_automatic: Bool) -> Role {
  0 | _     => :owner
  _ | false => :shared_heir
  _ | true  => :automatic_heir
}

fn Choice.new(slot: Slot, depth: Int, is_automatic: Bool, has_own_text: Bool) -> Choice {
  options: List<Text?> = if depth == 0 { [] } else { [none] }
  Choice { slot, role: role_of(depth, is_automatic), depth, has_own_text, options }
}

fn cost_if_unfit(run: Run) -> Cost {
  blocked_runs = if run.stretch is none { 1 } else { 0 }
  Cost { blocked_runs, overrides: 1, overridden_characters: run.text.size }
}

fn Search.add_group(edit self, take group: Group, rule: policy.Rule) {
  for choice in group.choices {
    @choices[choice].groups.push(@groups.size)

    // A style with no text of its own stays fit for typing in, and its heirs take what they need.
    proposals = if @choices[choice].has_own_text {
      rule.proposals[..]
    } else {
      rule.proposals.first_items(1)
    }

    for proposal in proposals { @choices[choice].options.push_unique(proposal.font) }
  }

  @groups.push(group)
}

// The choice that gives a group its font.
fn Search.decider(self, group: Group, picks: [Size]) -> Size {
  group.choices.first_where(choice => @choices[choice].options[picks[choice]] is not none)
    else panic("a group's last choice is its owner, which always has a font")
}

fn Search.fits(self, group: Group, picks: [Size]) -> Bool {
  choice = @decider(group, picks)
  @choices[choice].options[picks[choice]] is some(font) and group.fonts.has(font)
}

// Picks that fit all the groups that count, if any do. Each style takes its first font that fits
// the groups that reach it. An heir with no such font has to inherit in any solution, so its groups
// go on to the next style, and no pick is ever regretted.
fn Search.solve(self, counts: fn(Group) -> Bool) -> Picks {
  var picks: Picks = @choices.map(choice => choice.options.size - 1)
  loop {
    before = copy picks
    for at, choice in @choices {
      if choice.options[picks[at]] is none { continue }
      reached = choice.groups.filter(
        group => counts(@groups[group]) and @decider(@groups[group], picks) == at
      )
      picks[at] = choice.options.find_where(
        option => option is some(font) and reached.all(group => @groups[group].fonts.has(font))
      ) else 0
    }

    if picks == before { return picks }
  }
}

fn Search.cost_of(self, groups: [Size], picks: [Size]) -> Cost {
  var cost = Cost {}
  for group in groups {
    if not @fits(@groups[group], picks) { cost.add(@groups[group].cost_if_unfit) }
  }

  cost
}

fn Search.trial(self, choice: Size, picks: [Size]) -> Trial {
  var cost = @cost_of(@choices[choice].groups, picks)

  // A font that's added to an automatic style is a local override too.
  if @choices[choice].role == :automatic_heir and picks[choice] > 0 { cost.overrides += 1 }
  Trial { option: picks[choice], cost }
}

// Changes these choices one at a time, until no such change helps.
fn Search.settle(self, choices: [Size], edit picks: Picks) {
  var has_changed = true
  while has_changed {
    has_changed = false
    for choice in choices {
      var best = @trial(choice, picks)
      for option in 0..@choices[choice].options.size {
        picks[choice] = option
        trial = @trial(choice, picks)
        if trial.beats(best) {
          best = trial
          has_changed = true
        }
      }

      picks[choice] = best.option
    }
  }
}

// Serves the text that can't get a span, such as a bullet, from its nearest style that can.
// Otherwise a general style would be moved for it, and could never move back.
fn Search.unblock(self, edit picks: Picks) {
  solution = @solve(group => group.must_fit())
  loop {
    before = copy picks
    for group in @groups {
      if not group.must_fit() or @fits(group, picks) { continue }
      for choice in group.choices {
        picks[choice] = solution[choice]
        if @choices[choice].options[picks[choice]] is not none { break }
      }
    }

    if picks == before { return }
  }
}

// The search as the shared styles and the owners see it. Text that an automatic heir could serve
// afterward costs them one override, however many runs it has, and doesn't block.
fn Search.without_automatic_heirs(self) -> Search {
  for_all = @solve(_ => true)
  for_spanless = @solve(group => group.must_fit())
  var shared = copy self
  for edit group in shared.groups {
    decider = if group.must_fit() {
      @decider(group, for_spanless)
    } else {
      @decider(group, for_all)
    }

    if @choices[decider].role == :automatic_heir {
      group.cost_if_unfit = Cost { ..group.cost_if_unfit, blocked_runs: 0, overrides: 1 }
    }
  }

  for edit choice in shared.choices {
    if choice.role == :automatic_heir { choice.options = [none] }
  }

  shared
}

// Gives an heir a font that does as well as inheriting, if there is one.
fn Search.name_inherited_font(self, choice: Size, edit picks: Picks) {
  if @choices[choice].options[picks[choice]] is not none { return }
  inherited = @trial(choice, picks)
  for option in 1..@choices[choice].options.size {
    picks[choice] = option
    if @trial(choice, picks).cost == inherited.cost { return }
  }

  picks[choice] = 0
}

// Serves all the text if that can be done, and otherwise leaves little for overrides.
fn Search.best_picks(self, specific_first: [Size]) -> Picks {
  var picks = @solve(_ => true)
  @unblock(edit picks)

  // Heirs hold on to their fonts for now, so that a style is only moved for its own text.
  unsolved = specific_first.filter(choice => picks[choice] == 0 or @choices[choice].role == :owner)
  for choice in unsolved {
    @settle([choice], edit picks)
    @name_inherited_font(choice, edit picks)
  }

  // This also takes back the fonts that heirs may as well inherit.
  @settle(specific_first, edit picks)
  picks
}

pub fn choose_fonts(runs: [Run], policy: Policy) -> StyleFonts {
  search = Search.new(runs, policy)
  all: List<Size> = List.filled_by(search.choices.size, choice => choice)
  specific_first = all.sorted_by(choice => -search.choices[choice].depth)
  var picks = search.without_automatic_heirs().best_picks(specific_first)

  // These come last, so that they only do what no shared style could.
  search.unblock(edit picks)
  automatic = specific_first.filter(choice => search.choices[choice].role == :automatic_heir)
  search.settle(automatic.reversed(), edit picks)

  var fonts = StyleFonts()
  for at, choice in search.choices {
    if choice.options[picks[at]] is some(font) { fonts[choice.slot] = font }
  }

  fallback_styles.add_to(edit fonts, runs, policy)
  fonts
}
