// What frames and table cells have in common: their styles lie between a paragraph's and the
// page's.
part of runs

// What lies under text that's in no container.
fn Reader.page(self) -> Context {
  if @kind != :spreadsheet {
    return Context { chains: [@styles.defaults_under("paragraph")] }
  }

  Context { chains: [@sheet_chain("Default")], spans: :only_in_paragraph }
}

// By the standard, a text document's frames and cells pass their fonts on, but LibreOffice ignores
// them. So the text has to suit both readings.
fn Reader.with_and_without(self, container: [Chain]) -> Context {
  page = @page()
  Context { ..page, chains: stacked([Chain()].list() + container, page.chains) }
}

// Such a container's styles, without the ancestors that say nothing about text. If one of those
// were given a font, its other containers would gain a second reading.
fn Reader.passed_on(self, chain: Chain) -> Chain {
  last = chain.find_last_where(style => @tree.child(style, "style:text-properties") is not none)
  copy chain[..(last else return []) + 1]
}
