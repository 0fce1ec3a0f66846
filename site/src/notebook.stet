// What the browser keeps between visits. Streets are filed under their slugs.
import json { Json }
import storage
import ./rules/sheet { Sheet }
import ./rules/street { Street }
import ./rules/worksheet { Range, Worksheet }
import ./town/places { Place }

data Notebook {
  sheets: Map<Text, Sheet> = Map(),
  ranges: Map<Text, List<Range?>> = Map(),
  solved: List<Text> = [],
  latest: Text = "",
}

Notebook is Json

fn Notebook.tick(edit self, slug: Str) {
  if not @solved.has(slug) { @solved.push(slug) }
}

// A Notebook whose sheets and ranges haven't been read yet.
data LooseNotebook {
  sheets: Map<Text, json.RawJson> = Map(),
  ranges: Map<Text, json.RawJson> = Map(),
  solved: List<Text> = [],
  latest: Text = "",
}

LooseNotebook is Json

// A damaged sheet or list of ranges is left out, so that it doesn't take the rest with it.
fn read_notebook(text: Str) -> Notebook? {
  if json.try_decode<Notebook>(text) is some(whole) { return whole }
  loose = try json.try_decode<LooseNotebook>(text)
  var book = Notebook { solved: loose.solved, latest: loose.latest }
  for slug, raw in loose.sheets {
    if json.try_decode<Sheet>(raw.text()) is some(sheet) { book.sheets[slug] = sheet }
  }

  for slug, raw in loose.ranges {
    if json.try_decode<List<Range?>>(raw.text()) is some(ranges) { book.ranges[slug] = ranges }
  }

  book
}

live saved = storage.slot("where-the-water-went", Notebook {}, from_text: read_notebook)

// The street that was last written on.
pub live latest = Place.from_slug(@saved.value.latest)

// A saved sheet that doesn't fit its street, as after an edit by hand, is passed over. So are
// ranges that don't, and an earlier save has none.
pub fn work_for(place: Place, street: Street) -> Worksheet {
  if @saved.value.sheets.get(place.slug()) is some(sheet) and sheet.fits(street) {
    work = Worksheet { sheet, ranges: @saved.value.ranges.get(place.slug()) else [] }
    return if work.fits(street) { work } else { Worksheet(sheet) }
  }

  Worksheet(Sheet(street))
}

// A street stays solved here, even if the player starts it over.
pub fn has_solved(place: Place) -> Bool { @saved.value.solved.has(place.slug()) }

// A tab that's frozen, or in the back/forward cache, doesn't hear what other tabs save.
pub fn read_again() { @saved.read_again() }

pub fn tick(place: Place) {
  slug = place.slug()
  @saved.change(book => book.tick(slug))
}

pub fn keep(place: Place, work: Worksheet, is_solved: Bool) {
  slug = place.slug()
  @saved.change(book => {
    book.sheets[slug] = work.sheet
    book.ranges[slug] = work.ranges
    book.latest = slug
    if is_solved { book.tick(slug) }
  })
}
