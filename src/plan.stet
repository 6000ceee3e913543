// What becomes of each run, once the styles have been given their new fonts. The claims here hold
// however those fonts were chosen.
import ./policy { Policy, Replacement, Rule }
import ./runs { Run }
import ./script { Script }
import ./styles { Layer }
import ./tree { Id, Stretch }

// The place where a style names its font for one script.
pub data Slot { style: Id, script: Script }
pub type StyleFonts = Map<Slot, Text>

fn slot_of(run: Run, layer: Layer) -> Slot {
  Slot { style: layer.style, script: run.format.script }
}

pub fn slots_of(run: Run) -> List<Slot> { run.format.layers.map(layer => slot_of(run, layer)) }

// Each slot that some text uses, and the font that this text was in.
pub type UsedSlots = Map<Slot, Text?>

pub fn used_slots(runs: [Run]) -> UsedSlots {
  var used = UsedSlots()
  for run in runs {
    for slot in slots_of(run) { _ = used.get_or_insert(slot, run.format.font) }
  }

  used
}

// A licensed font that has to stay on some text, and what its closest proposal lacks for that text.
pub data Blocker { font: Text, missing: List<Char> }

pub type Fate = not_licensed | inherits(Text) | gets_span(Text) | blocked(Blocker)

// Returns none if the run isn't in a licensed font.
pub fn rule_of(run: Run, policy: Policy) -> read Rule? {
  from policy

  policy.rule_for(try run.format.font)
}

fn inherited_font(run: Run, fonts: StyleFonts) -> Text? {
  for layer in run.format.layers {
    if fonts.get(slot_of(run, layer)) is some(font) { return font }
  }

  none
}

spec fn lacks_some_of(font: Replacement, run: Run) -> Bool {
  any char in run.text + run.recased {
    not font.charset.has(char) or (run.format.is_symbol_font and 0x21 <= Int(char) <= 0xff)
  }
}

pub spec fn no_proposal_fits(run: Run, policy: Policy) -> Bool {
  rule_of(run, policy) is some(rule)
    and every proposal in rule.proposals { lacks_some_of(proposal, run) }
}

pub spec fn no_font_fits(run: Run, policy: Policy) -> Bool {
  no_proposal_fits(run, policy)
    and rule_of(run, policy) is some(rule)
    and (not run.is_piece() or every fallback in rule.fallbacks { lacks_some_of(fallback, run) })
}

pub fn fallback_due(run: Run, policy: Policy) -> Text? {
  claim (result is not none) == (no_proposal_fits(run, policy) and not no_font_fits(run, policy))
  claim if result is some(font) {
    rule_of(run, policy) is some(rule) and any at, fallback in rule.fallbacks {
      fallback.font == font
        and not lacks_some_of(fallback, run)
        and every earlier in rule.fallbacks[..at] { lacks_some_of(earlier, run) }
    }
  }

  if not run.is_piece() { return none }
  rule = try rule_of(run, policy)
  if rule.fallbacks.is_empty() { none } else { rule.fallback_for(run.needs()) }
}

pub fn fate_of(run: Run, policy: Policy, fonts: StyleFonts) -> Fate {
  claim if run.format.font is some(before) and policy.rule_for(before) is some(rule) {
    match result {
      :not_licensed => false
      :inherits(font) => rule.allows(font, run.needs()) or fallback_due(run, policy) == font
      :gets_span(font) => (rule.allows(font, run.needs()) or fallback_due(run, policy) == font)
        and run.stretch is not none
      :blocked(blocker) =>
        blocker.font == rule.font and (run.stretch is none or no_font_fits(run, policy))
    }
  } else {
    result is :not_licensed
  }

  rule = rule_of(run, policy) else return :not_licensed
  needs = run.needs()
  if fallback_due(run, policy) is some(fallback) {
    if inherited_font(run, fonts) == fallback { return :inherits(fallback) }
    if run.stretch is not none { return :gets_span(fallback) }
    return :blocked(Blocker { font: rule.font, missing: rule.missing_from(needs) })
  }

  if inherited_font(run, fonts) is some(font) and rule.allows(font, needs) {
    return :inherits(font)
  }

  fitting = rule.fonts_for(needs)
  if run.stretch is not none and fitting.first() is some(font) { return :gets_span(font) }
  missing = if run.is_piece() { rule.missing_from_piece(needs) } else { rule.missing_from(needs) }
  :blocked(Blocker { font: rule.font, missing })
}

pub spec fn is_set_in(run: Run, policy: Policy, licensed_font: Str) -> Bool {
  run.format.font is some(font)
    and policy.rule_for(font) is some(rule)
    and rule.font == licensed_font
}

// A font is blamed only for text that's in it, and that no font fits or that can't get a span.
// It's always blamed for text that no font fits.
pub spec fn blames_right(found: [Blocker], runs: [Run], policy: Policy) -> Bool {
  (every blocker in found {
    any run in runs {
      is_set_in(run, policy, blocker.font) and (no_font_fits(run, policy) or run.stretch is none)
    }
  })
    and every run in runs {
      if no_font_fits(run, policy) {
        any blocker in found { is_set_in(run, policy, blocker.font) }
      }
    }
}

// There's a blocker for each run that can't be converted.
pub fn blockers(runs: [Run], policy: Policy, fonts: StyleFonts) -> List<Blocker> {
  // Only a font that's on some text can block a template.
  claim blames_right(result, runs, policy)
  claim result.is_empty() == every run in runs { fate_of(run, policy, fonts) is not :blocked(_) }

  var found = List<Blocker>()
  for run in runs {
    if fate_of(run, policy, fonts) is :blocked(blocker) { found.push(blocker) }
  }

  found
}

// Whether a font in the run's layer at this position would count as a local override.
pub fn is_override(run: Run, at: Size) -> Bool {
  run.format.layers[at].is_automatic and at + 1 < run.format.layers.size
}

// Counts the new spans, and the automatic styles that are given a font that they used to inherit.
pub fn count_overrides(runs: [Run], policy: Policy, fonts: StyleFonts) -> Int {
  var spans = Set<Stretch?>(), automatic_styles = Set<Id>()
  for run in runs {
    if fate_of(run, policy, fonts) is :gets_span(_) { _ = spans.add(run.stretch) }
    for at, layer in run.format.layers {
      if is_override(run, at) and fonts.has(slot_of(run, layer)) {
        _ = automatic_styles.add(layer.style)
      }
    }
  }

  spans.size + automatic_styles.size
}

// The fallbacks that pieces get, if none of them is blocked.
pub fn fallbacks_in_use(runs: [Run], policy: Policy) -> List<Text> {
  Set.of(runs.filter_map(run => fallback_due(run, policy))).keys().sorted()
}
