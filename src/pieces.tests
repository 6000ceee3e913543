import ./samples { Sample, content_control, paragraph }
import ./template { Template }

// A paragraph's text, with each of its pieces in brackets.
fn divided(content: Str) -> Text {
  parsed = Template.parse(Sample { body: paragraph("P", content) }.xml())
  whole = parsed.runs[0].stretch else panic("a paragraph's text can get a span")
  var tree = copy parsed.tree
  found = of(tree, tree.children(whole.parent), whole)
  wrappers = tree.wrap(whole.parent, found.map(piece => piece.stretch), "piece")
  tree.children(whole.parent)
    .map(id => if wrappers.has(id) { "[{tree.all_text(id)}]" } else { tree.all_text(id) })
    .join("")
}

test "a word is a row of letters and digits, and any other character stands alone" {
  expect divided("☐☐Ayşe2, \n βж-5€") == "[☐][☐][Ayşe2][,][ \n ][βж][-][5][€]"
}

test "a word goes on through what shows nothing" {
  mark = each(
    "<text:bookmark/>",
    "<text:bookmark-start/><text:bookmark-end/>",
    "<text:alphabetical-index-mark-start/>",
    "<text:change-end/>",
    "<text:soft-page-break/>",
    "<office:annotation-end/>",
    "<!-- note -->",
  )
  expect divided("{mark}Ay{mark}şe{mark}\u{301}{mark}☐") == "[Ayşe\u{301}][☐]"
}

test "a word ends at a space, a tab, a line break and a field" {
  between = each("text:s", "text:tab", "text:line-break", "text:text-input", "text:bookmark-ref")
  expect divided("Ay<{between}/>şe") == "[Ay][][şe]"
}

test "a word ends where its run's script does" {
  expect divided("aℓ中ℓ文b ℓ中") == "[aℓ][中ℓ文][b][ ][ℓ中]"
}

test "a soft hyphen or a joiner belongs to a word of any script, but only inside it" {
  joiner = each("\u{ad}", "\u{200c}", "\u{200d}")
  for (start, end) in [("a", "b"), ("می", "رود"), ("中", "文"), ("र", "\u{94d}य")] {
    expect divided("{joiner}{start}{joiner}{end}{joiner}")
      == "[{joiner}][{start}{joiner}{end}][{joiner}]"
  }

  for (start, end) in [("a", "中"), ("中", "a"), ("a", " "), ("☐", "a"), ("a", "☐")] {
    expect divided("{start}{joiner}{end}") == "[{start}][{joiner}][{end}]"
  }
}

test "a field or a control is whole" {
  whole = each("<text:date>1. ☐ Mai</text:date>", content_control("1. ☐ Mai"))
  expect divided("a{whole}{whole}b") == "[a][1. ☐ Mai][1. ☐ Mai][b]"
}

test "accents stay with what they follow" {
  accents = each("\u{301}\u{302}", "\u{fe0f}", "\u{20e0}", "\u{93e}")
  for before in ["e", "☎", " ", "中"] {
    expect divided("-{before}{accents}-") == "[-][{before}{accents}][-]"
  }

  expect divided("<text:date>e</text:date>{accents}b") == "[e{accents}][b]"
  expect divided("{accents}a<text:tab/>{accents}b") == "[{accents}a][][{accents}b]"
}
