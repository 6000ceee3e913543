<?xml version="1.0" encoding="UTF-8"?>
<office:document office:version="1.3" office:mimetype="application/vnd.oasis.opendocument.text"
    xmlns:office="urn:oasis:names:tc:opendocument:xmlns:office:1.0"
    xmlns:style="urn:oasis:names:tc:opendocument:xmlns:style:1.0"
    xmlns:text="urn:oasis:names:tc:opendocument:xmlns:text:1.0"
    xmlns:fo="urn:oasis:names:tc:opendocument:xmlns:xsl-fo-compatible:1.0"
    xmlns:svg="urn:oasis:names:tc:opendocument:xmlns:svg-compatible:1.0">
  <office:font-face-decls>
    <style:font-face style:name="Arial" svg:font-family="Arial"/>
    <style:font-face style:name="Frutiger" svg:font-family="Frutiger"/>
  </office:font-face-decls>
  <office:styles>
    <style:default-style style:family="paragraph">
      <style:text-properties style:font-name="Arial" fo:font-size="11pt"/>
    </style:default-style>
    <style:style style:name="Titel" style:family="paragraph">
      <style:text-properties style:font-name="Frutiger" fo:font-size="16pt"/>
    </style:style>
    <style:style style:name="Fett" style:family="text">
      <style:text-properties fo:font-weight="bold"/>
    </style:style>
  </office:styles>
  <office:body>
    <office:text>
      <text:p>Die Gebühr beträgt <text:span text:style-name="Fett">30 €</text:span>.</text:p>
      <text:p>☐ <text:span text:style-name="Fett">Ich stimme zu.</text:span></text:p>
    </office:text>
  </office:body>
</office:document>
