// Text that an office program puts together from other parts of the file.
import ./samples {
  Sample, default_style, in_font, list_of, list_style, one_row, paragraph, parse_policy,
}

fn fonts_for(sample: Sample, font: Str = "Arial") -> Text {
  Sample { ..sample, styles: sample.styles + default_style("paragraph", in_font(font)) }.fonts_by(
    parse_policy(samples.wider_policy)
  )
}

test "a header's sheet name needs the name of every sheet" {
  header = "<style:header>{paragraph("", "<text:sheet-name>???</text:sheet-name>")}</style:header>"
  (second, font) = each(("Chóśebuz", "Noto"), ("Guben", "Lib"))
  sample = Sample {
    kind: "spreadsheet",
    master: "<style:master-page>{header}</style:master-page>",
    body: one_row("", "table:name='Cottbus'") + one_row("", "table:name='{second}'"),
  }

  expect fonts_for(sample) == font
}

fn user_field(name: Str, value: Str, saved: Str = "") -> Sample {
  declaration = "<text:user-field-decl text:name='{name}' office:string-value='{value}'/>"
  Sample {
    body: "<text:user-field-decls>{declaration}</text:user-field-decls>"
      + paragraph("", "<text:user-field-get text:name='N'>{saved}</text:user-field-get>"),
  }
}

test "a user field needs its declared value, and no other field's" {
  expect fonts_for(user_field("N", "Ayşe", each("", "Ali"))) == "Noto"
  expect fonts_for(user_field("N", "Ayşe"), "Frutiger") == "blocked by Frutiger"
  expect fonts_for(user_field("Other", "Ayşe"), "Frutiger") == ""
}

test "a footnote needs its continuation notice, and a template with none doesn't" {
  tag = "text:note-continuation-notice-forward"
  styles = """
    <text:notes-configuration text:note-class='footnote'><{tag}>weiter →</{tag}></text:notes-configuration>
    """
  note = "<text:note><text:note-body><text:p>b</text:p></text:note-body></text:note>"
  expect fonts_for(Sample { styles, body: paragraph("", "a{note}") }) == "Noto"
  expect fonts_for(Sample { styles, body: paragraph("", "a") }) == "Lib"
}

test "a list's number needs the characters of its format" {
  levels = """
    <text:list-level-style-number text:level='1' style:num-format='1'/>
    <text:list-level-style-number text:level='2' style:num-format='1' text:display-levels='2'
      loext:num-list-format='%1%–%2%'/>
    """
  body = list_of(list_of(paragraph("", "a")), "text:style-name='L'")
  expect fonts_for(Sample { styles: list_style("L", levels), body }) == "Noto"
}
