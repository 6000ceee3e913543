// The document that the tests of fallbacks share, and a way to see its new spans.
import ./conversion
import ./ranking
import ./samples { Sample, default_style, in_font, parse_policy }
import ./script { Script }
import ./styles { Styles }
import ./tree { Id, Tree }

// A text document in Arial and SimSun.
pub fn form(body: Str, more_styles: Str = "") -> Sample {
  fonts = in_font("Arial") + "style:font-name-asian='SimSun'"
  Sample { styles: default_style("paragraph", fonts) + more_styles, body }
}

fn with_spans(tree: Tree, known: Styles, id: Id) -> Text {
  content =
    tree.text(id) else tree.children(id).map(child => with_spans(tree, known, child)).join("")
  name = tree.attribute(id, "text:style-name") else return content
  if not name.starts_with("Refont") { return content }
  chain = known.chain(tree, "text", name)
  fonts = Script.all.filter_map(script => known.resolve(tree, chain, script).font)
  "[{fonts.join("+")}:{content}]"
}

// The converted text, with each new span as [FONT:text], or else what blocks the template.
pub fn spans_in(sample: Sample, policy: Str = samples.fallback_policy) -> Text {
  match conversion.convert(sample.xml(), parse_policy(policy)).verdict {
    :blocked(blockers) => "blocked by {ranking.describe(blockers)}"
    :ready(ready) => {
      tree = Tree.parse(ready.contents)
      body = tree.child(tree.root(), "office:body") else panic("a sample has a body")
      with_spans(tree, Styles.of(tree, tree.root()), body)
    }
  }
}
