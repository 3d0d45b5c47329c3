// Links to a swatch or a cloth. They use only the query, so the page needs nothing from its host.
import browser
import router
import widgets/toasts
import ./swatches { Level, Swatch, SwatchNumber }
import ./words { Pair, read_pair, spell }

pub fn linked_swatch() -> Swatch? {
  level = try Level.from_name(try router.query("size"))
  number = try router.query("swatch")?.to_int()
  Swatch { level, number: try SwatchNumber.of(number) }
}

pub fn linked_cloth() -> Pair? {
  read_pair(try router.query("across"), try router.query("down"))
}

pub fn swatch_query(swatch: Swatch) -> Href { "?size={swatch.level.name}&swatch={swatch.number}" }

pub fn copy_swatch_link(swatch: Swatch) { copy_link("{swatch_query(swatch)}") }

pub fn copy_cloth_link(pair: Pair) {
  copy_link("?across={spell(pair.across)}&down={spell(pair.down)}")
}

action copy_link(query: Text) {
  queue if running

  link = "{window.origin}{window.location.pathname}{query}"
  if await Clipboard.write(link) {
    toasts.show("The link is copied.", kind: :success)
  } else {
    toasts.show(
      "This browser wouldn’t copy the link, which is {link}",
      kind: :warning,
      duration: 0s,
    )
  }
}
