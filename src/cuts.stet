// Cuts the pieces that no proposal fits out of their runs.
import ./pieces { Piece }
import ./plan
import ./policy { Policy, Rule }
import ./runs { Run }
import ./script { Script }
import ./template { Template }
import ./tree { Stretch }

// What a piece's text in one script is due. Few pieces have several scripts, but a field can.
type Font = proposal | fallback(Text) | nothing
data Due { script: Script, font: Font }

data Demand {
  is_spaces: Bool = false,
  dues: List<Due> = [],
  fitting: List<Due> = [],  // Every fallback that fits, for spaces.
}

fn Demand.add(edit self, run: Run, rule: Rule) {
  claim @needs_cut()
    == ((old self).needs_cut() or not rule.proposals.any(each => each.fits(run.needs())))

  script = run.format.script
  needs = run.needs()
  font: Font = if rule.fallback_for(needs) is some(fallback) {
    :fallback(fallback)
  } else if rule.has_proposal_for(needs) {
    :proposal
  } else {
    :nothing
  }

  @dues.push_unique(Due { script, font })
  for fallback in rule.fallbacks {
    if @is_spaces and fallback.fits(needs) {
      @fitting.push_unique(Due { script, font: :fallback(fallback.font) })
    }
  }
}

fn Demand.needs_cut(self) -> Bool { @dues.any(due => due.font != :proposal) }

// Whether it can be inside a span that gives these fonts, though it may not need them.
fn Demand.can_go_along(self, given: [Due]) -> Bool {
  @is_spaces and @dues.all(own => {
    given.any(due => due == own or (due.script == own.script and @fitting.has(due)))
  })
}

// The pieces from `start` up to `end`, which share a span.
data Cut { start: Size, end: Size, dues: List<Due> }

// Whether it can be lengthened to take in the piece at this position.
fn Cut.reaches(self, demands: [Demand], at: Size) -> Bool {
  next = demands[at].dues
  together = @dues + next
  @dues.any(due => due.font is :fallback(_) and next.any(other => other.font == due.font))
    and @dues.all(due => next.all(other => other.script != due.script or other == due))
    and demands[@end..at].all(between => between.can_go_along(together))
}

fn find_cuts(demands: [Demand]) -> List<Cut> {
  // Nothing is cut out but the pieces that need it, and spaces between them.
  claim every cut in result {
    cut.start < cut.end <= demands.size
      and demands[cut.start].needs_cut()
      and demands[cut.end - 1].needs_cut()
      and every at in cut.start..cut.end { demands[at].needs_cut() or demands[at].is_spaces }
  }

  var cuts = List<Cut>(), first_space: Size = 0
  for at, demand in demands {
    if demand.needs_cut() {
      // Spaces that no proposal has are cuts too, which a cut before them may take over.
      near = cuts.partition_point(cut => cut.end < first_space)
      if cuts[near..].find_where(cut => cut.reaches(demands, at)) is some(found) {
        cuts.truncate(near + found + 1)
        edit cut = cuts[near + found]
        cut.end = at + 1
        for due in demand.dues { cut.dues.push_unique(due) }
      } else {
        cuts.push(Cut { start: at, end: at + 1, dues: demand.dues })
      }
    }

    if not demand.is_spaces { first_space = at + 1 }
  }

  cuts
}

// Whether it may have a piece to cut out.
pub fn may_cut(run: Run, policy: Policy) -> Bool {
  run.stretch is not none
    and plan.rule_of(run, policy) is some(rule)
    and not rule.fallbacks.is_empty()
    and not rule.has_proposal_for(run.needs())
}

fn pieces_to_judge(template: Template, policy: Policy) -> Map<Stretch, List<Piece>> {
  var found = Map<Stretch, List<Piece>>()
  for run in template.runs {
    if run.stretch is some(whole) and may_cut(run, policy) and not found.has(whole) {
      found[whole] = pieces.of(template.tree, template.tree.children(whole.parent), whole)
    }
  }

  found
}

// Each piece is read as if it had a span already, so a font fits it just as it fits any run.
fn demands_of(
  divided: Map<Stretch, List<Piece>>,
  template: Template,
  policy: Policy,
) -> Map<Stretch, Demand> {
  var demands = Map<Stretch, Demand>(), parts = Map<Stretch, List<Stretch>>()
  for whole, row in divided {
    parts[whole] = row.map(piece => piece.stretch)
    for piece in row {
      demands[piece.stretch] = Demand { is_spaces: piece.kind == :spaces }
    }
  }

  for run in template.runs_by(:parts(parts)) {
    edit demand = demands.get(run.stretch else continue) else continue
    rule = plan.rule_of(run, policy) else continue
    if not rule.fallbacks.is_empty() { demand.add(run, rule) }
  }

  demands
}

// The template's runs once they're cut. Returns none if there's no need to.
pub fn cut_runs(template: Template, policy: Policy) -> List<Run>? {
  divided = pieces_to_judge(template, policy)
  if divided.is_empty() { return none }

  demands = demands_of(divided, template, policy)
  var parts = Map<Stretch, List<Stretch>>(), cut_out = Set<(Stretch, Script)>()
  for whole, row in divided {
    var stretches = List<Stretch>(), rest = whole
    for cut in find_cuts(row.map(piece => copy demands[piece.stretch])) {
      inside = Stretch { ..row[cut.start].stretch, end: row[cut.end - 1].stretch.end }
      stretches.append([Stretch { ..rest, end: inside.start }, inside])
      rest.start = inside.end
      for due in cut.dues {
        if due.font != :proposal { _ = cut_out.add((inside, due.script)) }
      }
    }

    parts[whole] = stretches + [rest]
  }

  // Text that can't be given a span stays whole, even where another script's is cut.
  var found = template.runs.filter(run => run.stretch is none)
  for run in take template.runs_by(:parts(parts)) {
    stretch = run.stretch else continue
    var part = run
    part.is_cut_out = cut_out.has((stretch, part.format.script))
    found.push(part)
  }

  found
}
