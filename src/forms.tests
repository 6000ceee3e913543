// The fonts and the documents that the tests of fallbacks share.
import ./charset { Charset }
import ./conversion
import ./policy { Policy }
import ./ranking
import ./samples { Sample, default_style, in_font }
import ./script { Script }
import ./styles { Styles }
import ./tree { Id, Tree }

pub const policy_text = "Arial = Sans | Boxes, Signs, Wide"

pub table characters_of(font: Str) -> Str {
  "Sans"  => "20-7e a0-ff"
  "Wide"  => "20-7e a0-17f 300-36f"
  "Boxes" => "20 2610"
  "Signs" => "260e 2610-2612 2794"
  "Han"   => "20 4e2d"
  "Full"  => "0-10ffff"
  else    => ""
}

pub fn parse_policy(text: Str = policy_text) -> Policy {
  Policy.parse(text, font => Charset.parse(characters_of(font)))
}

pub const check_box = "loext:checkbox='true' loext:checked-state='☒' loext:unchecked-state='☐'"

// A text document in Arial and SimSun.
pub fn form(body: Str, more_styles: Str = "") -> Sample {
  fonts = in_font("Arial") + "style:font-name-asian='SimSun'"
  Sample { styles: default_style("paragraph", fonts) + more_styles, body }
}

fn with_spans(tree: Tree, known: Styles, id: Id) -> Text {
  content =
    tree.text(id) else tree.children(id).map(child => with_spans(tree, known, child)).join("")
  name = tree.attribute(id, "text:style-name") else return content
  if not name.starts_with("Refont") { return content }
  chain = known.chain(tree, "text", name)
  fonts = Script.all.filter_map(script => known.resolve(tree, chain, script).font)
  "[{fonts.join("+")}:{content}]"
}

// The converted text, with each new span as [FONT:text], or else what blocks the template.
pub fn spans_in(sample: Sample, policy: Str = policy_text) -> Text {
  match conversion.convert(sample.xml(), parse_policy(policy)).verdict {
    :blocked(blockers) => "blocked by {ranking.describe(blockers)}"
    :ready(ready) => {
      tree = Tree.parse(ready.contents)
      body = tree.child(tree.root(), "office:body") else panic("a sample has a body")
      with_spans(tree, Styles.of(tree, tree.root()), body)
    }
  }
}
