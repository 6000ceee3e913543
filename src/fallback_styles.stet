// Gives a fallback to each character style or list level whose text is all due it.
import ./plan { Slot, StyleFonts }
import ./policy { Policy }
import ./runs { Run }

// A run's slots, nearest first, and the fallback that it's due.
data Use { slots: List<Slot>, due: Text? }

data Candidate {
  slot: Slot,
  is_override: Bool,
  distance: Int = 0,  // The most styles that lie between it and some text.
  uses: List<Use> = [],
}

// Those that cost no override come first, and of them the nearest to the text, which affect least
// else. Of the others it's the farthest, where one override may serve several.
fn candidates_in(runs: [Run], policy: Policy) -> List<Candidate> {
  dues = runs.map(run => plan.fallback_due(run, policy))
  var found = Map<Slot, Candidate>()
  for index, run in runs {
    if dues[index] is none { continue }
    for at, slot in plan.slots_of(run) {
      if not run.format.layers[at].takes_fallback { continue }
      edit candidate =
        found.get_or_insert(slot, Candidate { slot, is_override: plan.is_override(run, at) })
      candidate.distance = max(candidate.distance, at)
    }
  }

  if found.is_empty() { return [] }
  var uses = Set<Use>()
  for index, run in runs {
    _ = uses.add(Use { slots: plan.slots_of(run), due: dues[index] })
  }

  for use in uses {
    for slot in use.slots {
      if edit found.get(slot) is some(candidate) { candidate.uses.push(copy use) }
    }
  }

  found.values().sorted_by(each => {
    (each.is_override, if each.is_override { -each.distance } else { each.distance })
  })
}

// The text that would get its font from there.
fn Candidate.reached(self, fonts: StyleFonts) -> List<Use> {
  @uses.filter(use => use.slots.first_where(slot => slot == @slot or fonts.has(slot)) == @slot)
}

fn Candidate.common_fallback(self, fonts: StyleFonts) -> Text? {
  reached = @reached(fonts)
  due = try reached.first()?.due
  if reached.all(use => use.due == due) { due } else { none }
}

// `fonts` has the proposals that styles were given.
pub fn add_to(edit fonts: StyleFonts, runs: [Run], policy: Policy) {
  candidates = candidates_in(runs, policy)

  // A style that takes its own text's fallback may leave the next one with text that agrees.
  var has_changed = true
  while has_changed {
    has_changed = false
    for candidate in candidates {
      fallback = candidate.common_fallback(fonts) else continue
      if fonts.get(candidate.slot) != fallback { has_changed = true }
      fonts[candidate.slot] = fallback
    }
  }

  // That can make an earlier override needless.
  for candidate in candidates {
    if not candidate.is_override { continue }
    fallback = candidate.common_fallback(fonts) else continue
    _ = fonts.swap_remove(candidate.slot)
    is_needed = candidate.reached(fonts).any(use => {
      use.slots.filter_map(slot => copy fonts.get(slot)).first() != fallback
    })

    if is_needed { fonts[candidate.slot] = fallback }
  }
}
