// Converts one template. Nothing is proved about the editing or about Python, so the new file is
// read back and compared with the original before anyone can have it.
import unicode
import ./changes
import ./charset { Charset }
import ./cuts
import ./declarations
import ./plan { Blocker }
import ./policy { Policy }
import ./rewrite
import ./runs { Run }
import ./search
import ./template { Template, Unusable }

// A file that has passed the comparison.
pub type Conversion {
  pub readonly contents: List<u8>,
  pub readonly has_changed: Bool,
  pub readonly overrides: Int,
  pub readonly fallbacks: List<Text> = [],
  pub readonly no_longer_embedded: List<Text> = [],
}

pub type Verdict = ready(Conversion) | blocked(List<Blocker>)

// `old_fonts` are those that the original's text is in.
pub data Outcome { verdict: Verdict, old_fonts: List<Text> }

fn is_faithful(before: Run, after: Run, policy: Policy) -> Bool {
  if after.text != before.text or after.format.look != before.format.look { return false }
  rule = plan.rule_of(before, policy) else return after.format.font == before.format.font
  after.format.font is some(font)
    and (rule.allows(font, after.needs()) or rule.allows_fallback(font, after.needs()))
    and not before.needs().has_sign()
    and policy.rule_for(font) is none
}

// No reader sees a box in place of one of the run's letters.
spec fn can_show(charset: Charset, run: Run) -> Bool {
  every char in run.text {
    charset.has(char)
      and (not run.format.casing.has_capitals or charset.has(unicode.upper_char(char)))
      and (not run.format.casing.has_lowercase or charset.has(unicode.lower_char(char)))
  }
}

// In any other font, a reader would see a letter in place of one of the run's signs.
spec fn has_sign(run: Run) -> Bool {
  run.format.is_symbol_font and any char in run.text { 0x21 <= Int(char) <= 0xff }
}

fn mismatch() -> Unusable {
  Unusable { reason: "the converted file wouldn't match it, which is a bug in refont" }
}

fn compare_runs(before: [Run], after: [Run], policy: Policy) {
  claim if succeeds {
    after.size == before.size and every at, was in before {
      now = after[at]
      now.text == was.text
        and now.format.look == was.format.look
        and plan.rule_of(now, policy) is none
        and if now.format.font != was.format.font {
          plan.rule_of(was, policy) is some(rule)
            and now.format.font is some(font)
            and (rule.allows(font, now.needs()) or rule.allows_fallback(font, now.needs()))
        }
    }
  }

  claim if succeeds {
    every at, was in before {
      now = after[at]
      now.format.font == was.format.font
        or (plan.rule_of(was, policy) is some(rule)
          and any listed in rule.proposals + rule.fallbacks {
            now.format.font == listed.font and can_show(listed.charset, now)
          })
    }
  }

  claim if succeeds {
    every at, was in before {
      if has_sign(was) { after[at].format.font == was.format.font }
    }
  }

  is_same = after.size == before.size
    and every at, run in before { is_faithful(run, after[at], policy) }
  if not is_same { fail mismatch() }
}

fn compare(before: Template, after: Template, policy: Policy) {
  // An audit finds no declaration of a licensed font, in any part of the file.
  claim if succeeds {
    every id in after.tree.ids() { not declarations.is_licensed(after.tree, id, policy) }
  }

  claim if succeeds {
    changes.differ_only_in_fonts(
      before.tree,
      after.tree,
      declarations.licensed_in(before.tree, policy),
    )
  }

  claim if succeeds {
    compare_runs(before.runs, after.runs, policy) returned _
      or any compare_runs(was, now, given) returned _ {
        given == policy
          and Template.runs_by(before, :pieces) returned was
          and Template.runs_by(after, :pieces) returned now
      }
  }

  licensed = declarations.licensed_in(before.tree, policy)
  if not changes.differ_only_in_fonts(before.tree, after.tree, licensed) { fail mismatch() }
  if not declarations.licensed_in(after.tree, policy).is_empty() { fail mismatch() }
  if before.runs.any(run => cuts.may_cut(run, policy)) {
    // A cut changes the runs, but not the pieces, unless it falls inside one.
    compare_runs(before.runs_by(:pieces), after.runs_by(:pieces), policy)
  } else {
    compare_runs(before.runs, after.runs, policy)
  }
}

pub fn convert(source: [u8], policy: Policy) -> Outcome {
  claim if succeeds and result.verdict is :ready(conversion) {
    any compare(before, after, given) returned _ {
      given == policy
        and Template.parse(source) returned before
        and Template.parse(conversion.contents) returned after
    }
  }

  claim if succeeds and result.verdict is :blocked(found) {
    not found.is_empty()
      and any Template.parse(given) returned parsed {
        given == source and any cuts.cut_runs(whole, _) returned parts {
          whole == parsed and plan.blames_right(found, parts else parsed.runs, policy)
        }
      }
  }

  original = Template.parse(source)
  old_fonts = original.fonts_in_use()
  cut = cuts.cut_runs(original, policy)
  parts = if cut is some(divided) { divided[..] } else { original.runs[..] }
  fonts = search.choose_fonts(parts, policy)
  blockers = plan.blockers(parts, policy, fonts)
  if not blockers.is_empty() { return Outcome { verdict: :blocked(blockers), old_fonts } }

  edited = rewrite.apply(original.tree, parts, policy, fonts)
  if edited == original.tree {
    compare(original, original, policy)
    unchanged = Conversion { contents: source, has_changed: false, overrides: 0 }
    return Outcome { verdict: :ready(unchanged), old_fonts }
  }

  contents = edited.serialize()
  compare(original, Template.parse(contents), policy)
  overrides = plan.count_overrides(parts, policy, fonts)
  fallbacks = plan.fallbacks_in_use(parts, policy)
  no_longer_embedded = declarations.embedded_fonts(original.tree, policy)
  converted = Conversion { contents, has_changed: true, overrides, fallbacks, no_longer_embedded }
  Outcome { verdict: :ready(converted), old_fonts }
}
