import ./samples { Sample, default_style, in_font, paragraph, parse_policy }

// A declaration's attributes, and the sample policy's font that it stands for.
table Naming    | attributes: Str                                       | licensed: Str? {
  plain         | `style:name="Arial" svg:font-family="Arial"`          | "Arial"
  other_name    | `style:name="Carlito" svg:font-family="'TIMES'"`      | "Times"
  first_of_list | `style:name="F1" svg:font-family="frutiger, Carlito"` | "Frutiger"
  only_name     | `style:name="SimSun"`                                 | "SimSun"
  only_family   | `svg:font-family="Arial"`                             | "Arial"
  free          | `style:name="Free" svg:font-family="Free"`            | none
  licensed_name | `style:name="Times" svg:font-family="Carlito"`        | none
  later_in_list | `style:name="F2" svg:font-family="Carlito, Arial"`    | none
  longer_name   | `style:name="F3" svg:font-family="Arial Free"`        | none
}

// Where a declaration says that its font is.
table Source | has_data: Bool | inside: Str {
  installed  | false          | `<svg:font-face-name svg:name="Local" />`
  link       | false          | `<svg:font-face-uri xlink:href="fonts/data:a.ttf" />`
  blank      | false          | `<svg:font-face-uri><office:binary-data> </office:binary-data></svg:font-face-uri>`
  binary     | true           | `<svg:font-face-uri><office:binary-data>AAEA</office:binary-data></svg:font-face-uri>`
  data_url   | true           | `<svg:font-face-uri xlink:href="Data:font/ttf;base64,AAEA" />`
}

data Face { naming: Naming, sources: [Source; 2], is_indented: Bool }

// As it's written back, without its indentation.
fn Face.xml(self) -> Text {
  inside = @sources.map(source => source.inside).join("")
  source =
    "<svg:font-face-src xmlns:xlink=\"http://www.w3.org/1999/xlink\">{inside}</svg:font-face-src>"
  "<style:font-face {@naming.attributes}>{source}</style:font-face>"
}

fn declaring(faces: [Face], is_cleared: Bool = false) -> Text {
  entries = faces.map(face => {
    is_gone = is_cleared and face.naming.licensed is not none
    "{if face.is_indented { "\n  " } else { "" }}{if is_gone { "" } else { face.xml() }}"
  })

  "<!--start-->{entries.join("")}<!--end-->"
}

test "just the licensed fonts' declarations go, also in objects, and those with data are named" (
  outer: List<Face>,
  inner: List<Face>,
) {
  object = samples.embedded(Sample { faces: declaring(inner) })
  source = Sample { faces: declaring(outer), body: paragraph("", object) }.xml()
  ready = samples.converted(source)

  parts = ready.contents.utf8_lossy().split_text("office:font-face-decls>").map(part => "{part}")
  expect parts[1] == "{declaring(outer, is_cleared: true)}</"
  expect parts[3] == "{declaring(inner, is_cleared: true)}</"
  expect ready.has_changed == (outer + inner).any(face => face.naming.licensed is not none)
  expect ready.overrides == 0

  with_data = (outer + inner).filter(face => face.sources.any(each => each.has_data))
  licensed: List<Text> = ["Arial", "Frutiger", "SimSun", "Times"]
  expect ready.no_longer_embedded
    == licensed.filter(font => with_data.any(face => face.naming.licensed == font))
}

test "text gets its new font though a licensed declaration had that font's name" {
  sample = Sample {
    faces: samples.embedded_face("Latin", "Arial"),
    styles: default_style("paragraph", in_font("Latin")),
    body: paragraph("", "abc"),
  }

  expect sample.fonts_by(parse_policy()) == "Latin"
}
