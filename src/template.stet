// A flat OpenDocument file, and its runs of text.
import ./runs { Division, NestedTable, Run }
import ./styles { BadStyle }
import ./tree { Tree }

pub type Template { pub readonly tree: Tree, pub readonly runs: List<Run> }

// Why one template can't be worked on. The others still are.
pub data Unusable { reason: Text }

pub fn Template.parse(source: [u8]) -> Template {
  if source.starts_with("PK") {
    fail Unusable { reason: "it's zipped, so save it as flat XML first" }
  }

  tree = Tree.parse(source) catch e { fail Unusable { reason: "bad XML: {e.reason}" } }
  if tree.name(tree.root()) != "office:document" {
    fail Unusable { reason: "it isn't a flat OpenDocument file" }
  }

  found = runs.find(tree, tree.root()) catch e {
    fail Unusable {
      reason: match e {
        BadStyle(:inherits_from_itself(name)) => "the style {name} inherits from itself"
        BadStyle(:defined_twice(name)) => "the style {name} is defined twice"
        NestedTable(_) => "a slide's table is inside a cell that can have several styles"
      },
    }
  }

  Template { tree, runs: found }
}

pub fn Template.runs_by(self, division: Division) -> List<Run> {
  runs.find(@tree, @tree.root(), division) catch _ { panic("the same styles were read before") }
}

pub fn Template.fonts_in_use(self) -> List<Text> {
  Set.of(@runs.filter_map(run => run.format.font)).keys().sorted()
}
