# refont
Replaces licensed fonts in flat OpenDocument templates. See SPEC.md.
