// The fonts, the policies and the documents that the tests share.
import ./charset { Charset }
import ./conversion { Conversion }
import ./policy { Policy }
import ./ranking
import ./template { Template }

pub const policy_text = """
  Arial = Latin, Greek, Signs
  Times = Latin, Wide
  SimSun = Han
  Frutiger =
  """

// Here the second proposal has all that the first has, and more.
pub const wider_policy = """
  Arial = Lib, Noto | Sym
  Frutiger =
  Wingdings =
  """

// Here there's just one proposal, and the other fonts are fallbacks.
pub const fallback_policy = "Arial = Latin | Boxes, Pictos, Turkish"

// A font's name means the same characters in every test.
pub table characters_of(font: Str) -> Str {
  "Latin"   => "20-7e a0-ff"
  "Greek"   => "20 370-3ff"
  "Wide"    => "20-7e a0-ff 370-3ff"   // Latin and Greek together.
  "Turkish" => "20-7e a0-17f 300-36f"  // This has the combining accents too.
  "Small"   => "20-7e 15f"             // This has ş, but not Ş.
  "Han"     => "20 4e00-9fff"
  "OneHan"  => "20 4e2d"  // This has 中, but not 文.
  "Boxes"   => "20 2610"
  "Signs"   => "20 2022 2610"
  "Marks"   => "20 2610-2612 f0fc"
  "Pictos"  => "260e 2610-2612 2794"  // This has no space.
  "Lib"     => "20-7e a0-ff 2022"
  "Noto"    => "20-7e a0-17f 2013 2022 25aa 2192"
  "Sym"     => "20 2022 2610-2612 f0a7"
  "Full"    => "0-10ffff"
  else      => ""
}

pub fn parse_policy(text: Str = policy_text) -> Policy {
  Policy.parse(text, font => Charset.parse(characters_of(font)))
}

const namespaces = [
  ("office", "office"),
  ("style", "style"),
  ("text", "text"),
  ("table", "table"),
  ("draw", "drawing"),
  ("fo", "xsl-fo-compatible"),
  ("svg", "svg-compatible"),
  ("form", "form"),
  ("chart", "chart"),
  ("presentation", "presentation"),
]

// The parts of a flat OpenDocument file.
pub data Sample {
  kind: Text = "text",
  faces: Text = "",
  styles: Text = "",
  automatic: Text = "",
  master: Text = "",
  body: Text = "",
}

pub fn Sample.xml(self) -> Text {
  declared = namespaces.map(
    ((prefix, name)) => "xmlns:{prefix}='urn:oasis:names:tc:opendocument:xmlns:{name}:1.0'"
  )
  extensions = [("loext", "office"), ("calcext", "calc")].map(((prefix, program)) => {
    "xmlns:{prefix}='urn:org:documentfoundation:names:experimental:{program}:xmlns:{prefix}:1.0'"
  })

  """
    <office:document {declared.join(" ")} {extensions.join(" ")}>
    <office:font-face-decls>{@faces}</office:font-face-decls>
    <office:styles>{@styles}</office:styles>
    <office:automatic-styles>{@automatic}</office:automatic-styles>
    <office:master-styles>{@master}</office:master-styles>
    <office:body><office:{@kind}>{@body}</office:{@kind}></office:body>
    </office:document>
    """
}

pub fn face(name: Str, family: Str) -> Text {
  "<style:font-face style:name='{name}' svg:font-family=\"{family}\"/>"
}

// A declaration with the font's data in it.
pub fn embedded_face(name: Str, family: Str, contents: Str = "AAEAAAAK") -> Text {
  uri = "<svg:font-face-uri><office:binary-data>{contents}</office:binary-data></svg:font-face-uri>"
  face(name, family)
    .replace("/>", "><svg:font-face-src>{uri}</svg:font-face-src></style:font-face>")
}

pub fn symbol_face(font: Str) -> Text {
  "<style:font-face style:name='{font}' svg:font-family='{font}' style:font-charset='x-symbol'/>"
}

// The text property that names a western font.
pub fn in_font(name: Str) -> Text { "style:font-name='{name}' " }

pub fn default_style(family: Str, properties: Str) -> Text {
  "<style:default-style style:family='{family}'>{text_properties(properties)}</style:default-style>"
}

pub fn style(
  family: Str,
  name: Str,
  properties: Str = "",
  parent: Str = "",
  inside: Str = "",
) -> Text {
  inherits = if parent.is_empty() { "" } else { "style:parent-style-name='{parent}'" }
  content = inside + text_properties(properties)
  "<style:style style:family='{family}' style:name='{name}' {inherits}>{content}</style:style>"
}

pub fn text_properties(properties: Str) -> Text {
  if properties.is_empty() { "" } else { "<style:text-properties {properties}/>" }
}

// The paragraph properties for a drop cap in this character style.
pub fn drop_cap(style_name: Str, attributes: Str = "") -> Text {
  inside = "<style:drop-cap style:lines='3' style:style-name='{style_name}' {attributes}/>"
  "<style:paragraph-properties>{inside}</style:paragraph-properties>"
}

pub fn paragraph(style_name: Str, content: Str) -> Text {
  "<text:p text:style-name='{style_name}'>{content}</text:p>"
}

pub fn span(style_name: Str, content: Str) -> Text {
  "<text:span text:style-name='{style_name}'>{content}</text:span>"
}

pub fn bullet_level(level: Int, bullet: Str, inside: Str = "", style_name: Str = "") -> Text {
  tag = "text:list-level-style-bullet"
  styled = if style_name.is_empty() { "" } else { "text:style-name='{style_name}'" }
  "<{tag} {styled} text:level='{level}' text:bullet-char='{bullet}'>{inside}</{tag}>"
}

pub fn list_style(name: Str, levels: Str) -> Text {
  "<text:list-style style:name='{name}'>{levels}</text:list-style>"
}

// A list of one item.
pub fn list_of(content: Str, attributes: Str = "") -> Text {
  "<text:list {attributes}><text:list-item>{content}</text:list-item></text:list>"
}

pub fn cell(content: Str, attributes: Str = "") -> Text {
  "<table:table-cell {attributes}><text:p>{content}</text:p></table:table-cell>"
}

pub fn one_row(cells: Str, attributes: Str = "") -> Text {
  "<table:table {attributes}><table:table-row>{cells}</table:table-row></table:table>"
}

pub fn embedded(object: Sample) -> Text {
  "<draw:frame><draw:object>{object.xml()}</draw:object></draw:frame>"
}

// LibreOffice keeps Word's form fields in a namespace of its own.
pub fn field(name: Str, params: Str) -> Text {
  uri = "urn:openoffice:names:experimental:ooo-ms-interop:xmlns:field:1.0"
  "<field:{name} xmlns:field='{uri}'>{params}</field:{name}>"
}

pub fn field_param(name: Str, value: Str) -> Text {
  "<field:param field:name='{name}' field:value='{value}'/>"
}

// A LibreOffice content control, such as a drop-down or a check box.
pub fn content_control(content: Str, attributes: Str = "") -> Text {
  uri = "urn:org:documentfoundation:names:experimental:office:xmlns:loext:1.0"
  "<loext:content-control xmlns:loext='{uri}' {attributes}>{content}</loext:content-control>"
}

// The attributes of a content control that's a check box.
pub const check_box = "loext:checkbox='true' loext:checked-state='☒' loext:unchecked-state='☐'"

pub fn list_item(shown: Str, value: Str = "1") -> Text {
  "<loext:list-item loext:display-text='{shown}' loext:value='{value}'/>"
}

// For a template that mustn't be blocked.
pub fn converted(source: [u8], policy: Str = policy_text) -> Conversion {
  match conversion.convert(source, parse_policy(policy)).verdict {
    :blocked(blockers) => panic("it's blocked by {ranking.describe(blockers)}")
    :ready(ready) => ready
  }
}

// The report's words for what blocks a template, or else the fonts that its text gets.
pub fn Sample.fonts_by(self, policy: Policy) -> Text {
  match conversion.convert(@xml(), policy).verdict {
    :blocked(blockers) => "blocked by {ranking.describe(blockers)}"
    :ready(ready) => Template.parse(ready.contents).fonts_in_use().join(", ")
  }
}
