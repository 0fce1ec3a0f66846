// What the style sheets ask of a browser, which the page tests can't tell in a recent one, and that
// they keep to the list in layouts.css.
import html/css_syntax

const sources: [(Str, Str)] = embed "../src/"
const shared_sheet: Str = embed "../style.css"
const layouts: Str = embed "../layouts.css"

// Every style sheet of ours that ships, by name.
fn sheets() -> List<(Str, Str)> {
  [("style.css", shared_sheet)] + sources.filter(((name, _)) => name.ends_with(".css"))
}

test "style.css imports no sheet of ours, which these tests would miss" {
  expect shared_sheet.lines().filter(line => line.contains("@import")) == [`@import "stet/look";`]
}

// --- What a browser has to know ---

// All the CSS that the page may use. People play on phones that can't be updated, so add to this
// only what Safari 16.4, Chrome 109 and Firefox 121 have, which are the oldest that Stet allows.
// The last group is names of our own, and those that Stet's build replaces.
const known_css = """
  @import @keyframes @media !important :after :first-child :focus-visible :has( :hover :is( :not(
  :root

  brightness( calc( clamp( cubic-bezier( drop-shadow( linear-gradient( max( min( minmax(
  radial-gradient( repeat( rgb( var( deg dvh em fr px rem s vw

  absolute align-items alternate and animation at auto auto-fill background backwards balance block
  border border-bottom border-radius box-shadow center central clip color column content contents
  crosshair cursor dashed display dominant-baseline ease-out fill fill-opacity filter flex
  flex-direction flex-wrap font font-size font-style font-variant-numeric font-weight gap grid
  grid-area grid-template grid-template-areas grid-template-columns height infinite inherit inline
  inline-block inset italic justify-content justify-self landscape letter-spacing line-height linear
  list-style margin margin-bottom margin-inline margin-left margin-right margin-top max-width middle
  min-height min-width no-repeat none nowrap opacity or order orientation outline outline-offset
  overflow overflow-x overflow-y padding padding-inline padding-top paint-order pointer
  pointer-events portrait position prefers-reduced-motion reduce relative round scale serif solid
  space-between start stroke stroke-dasharray stroke-dashoffset stroke-linecap stroke-linejoin
  stroke-width tabular-nums text-align text-anchor text-decoration text-wrap touch-action
  transform-origin transition translate transparent user-select visible webkit-tap-highlight-color
  width wrap z-index

  appear board dribble erupt fade-in fly jump masthead notes run spread surface Georgia @palette
  gray warm :global(
  """

const statement_ends = ascii_set("\{};")
const separators = ascii_set(" \n,)/*+<=>[].%")
const digits = ascii_set("-0123456789")

// A function's name keeps its bracket and a number leaves its unit, as in "min(" and "rem".
// Strings, colors in hex and variables are left out.
fn words_of(text: Str) -> List<Text> {
  var words = List<Text>()
  for i, part in text.split('"').list() {
    if i % 2 == 1 { continue }
    for word in part.replace("(", "( ").split_in(separators) {
      if word.starts_with("--") or word.starts_with("#") { continue }
      name = word[word.bytes.skip(0, digits)..]
      if not name.is_empty() and name != "(" { words.push(name) }
    }
  }

  words
}

// The at-rules, pseudo-classes, properties, functions, units and keywords in a sheet. A block
// inside a style rule counts as "nesting".
fn features_of(sheet: Str) -> List<Text> {
  css = css_syntax.strip_comments(sheet)
  var features = List<Text>(), open_blocks = List<Str>(), start = 0
  for end, mark in css.bytes {
    if not statement_ends.has(mark) { continue }
    statement = css[start..end].trim()
    start = end + 1
    if mark == '{' and open_blocks.any(it => not it.starts_with("@")) { features.push("nesting") }
    if mark == '{' and not statement.starts_with("@") {
      selector = statement.replace("::", ":").replace(":", " :")
      features.append(words_of(selector).filter(it => it.starts_with(":")))
    } else {
      features.append(words_of(statement.replace(":", " ")))
    }

    if mark == '{' { open_blocks.push(statement) }
    if mark == '}' { _ = open_blocks.pop() }
  }

  features
}

fn unknown_features(sheet: Str) -> List<Text> {
  known = known_css.words().list()
  features_of(sheet).filter(feature => not known.has(feature))
}

test unknown_features {
  `@media (width <= 9rem) { a:hover { gap: min(-1.5rem, var(--x)) } }` => []
  `@container style(--x: 1) { a { gap: 0 } }`                          => ["@container", "style("]
  `a { @media (width <= 9rem) { gap: 0 } }`                            => ["nesting"]
  `a { gap: 0; b { gap: 0 } }`                                         => ["nesting"]
  `a:popover-open { zoom: 2 }`                                         => [":popover-open", "zoom"]
  `a { width: mod(2cqw); text-wrap: pretty }`                          => ["mod(", "cqw", "pretty"]
}

test "the style sheets ask nothing new of a browser" {
  var unknown = Set<Text>()
  for (name, sheet) in sheets() {
    for feature in unknown_features(sheet) { unknown.add("{name}: {feature}") }
  }

  expect unknown == Set<Text>()
}

// --- The list of layouts ---

fn on_one_line(text: Str) -> Text {
  text.split_in(ascii_set(" \n")).filter(word => not word.is_empty()).join(" ")
}

// Each query in layouts.css, by name.
fn listed_queries() -> Map<Text, Text> {
  var queries = Map<Text, Text>()
  for entry in css_syntax.strip_comments(layouts).split(';') {
    if entry.is_blank() { continue }
    line = on_one_line(entry)
    (name, query) = (line.strip_prefix("@custom-media --") else panic("not an entry")).cut(' ')
    expect not queries.has(name)
    queries[name] = query else panic("an entry has no query")
  }

  queries
}

test "every media query is a copy of the one that it names in layouts.css" {
  listed = listed_queries().map((name, query) => "/* {name} */ {query}")
  var copied = Set<Text>(), strays = List<Text>()
  for (file, sheet) in sheets() {
    for i, rule in sheet.split_text("@media") {
      query = on_one_line(rule.cut('{').0)
      if i == 0 or query == "(prefers-reduced-motion: reduce)" { continue }
      copied.add(query)
      if not listed.has(query) { strays.push("{file}: {query}") }
    }
  }

  expect strays == []
  expect listed.filter(query => not copied.has(query)) == []
}

// Whether a window of this size meets a query of the kind that layouts.css has.
fn meets(size: (Int, Int), query: Str) -> Bool {
  choices = css_syntax.split_outside(query, ",")
  if choices.size > 1 { return choices.any(choice => meets(size, choice)) }
  terms = css_syntax.split_at_spaces(query)
  if terms.has("or") { return terms.any(term => term != "or" and meets(size, term)) }
  if terms.has("and") { return terms.all(term => term == "and" or meets(size, term)) }
  if query.starts_with("(") { return meets(size, query[1..query.size - 1]) }
  match terms {
    ["orientation:", "landscape"] => size.0 > size.1
    ["orientation:", "portrait"] => size.0 <= size.1
    ["width", sign, limit] => compares(F64(size.0), sign, pixels_in(limit))
    ["height", sign, limit] => compares(F64(size.1), sign, pixels_in(limit))
    else => panic("an unknown kind of query")
  }
}

fn pixels_in(length: Str) -> F64 {
  16.0 * (length.strip_suffix("rem")?.to_float() else panic("a size isn't in rems"))
}

table compares(side: F64, sign: Str, limit: F64) -> Bool {
  _ | "<"  | _ => side < limit
  _ | "<=" | _ => side <= limit
  _ | ">"  | _ => side > limit
  _ | ">=" | _ => side >= limit
  else         => panic("an unknown comparison")
}

// Every size that layouts.css gives, with the pixel on each side of it.
fn edges() -> List<Int> {
  var sides = Set<Int>()
  for word in css_syntax.strip_comments(layouts).split_in(separators) {
    if not word.ends_with("rem") { continue }
    edge = pixels_in(word).to_int() else panic("a size is too large")
    for side in edge - 1..=edge + 1 { sides.add(side) }
  }

  sides.keys()
}

// The layout that a window should get, and then the other entries of layouts.css that follow from
// it.
fn layout_names(width: Int, height: Int) -> List<Text> {
  if width <= height and height >= 664 {
    if height <= 768 { return ["upright", "upright-phone", "fitted", "not-wide"] }
    return ["upright", "fitted", "not-wide"]
  }

  if width > height and width >= 560 and (width <= 896 or height <= 640) {
    if height <= 448 { return ["short", "sideways-phone", "fitted", "not-wide"] }
    return ["short", "fitted", "not-wide"]
  }

  if width <= 896 { ["narrow", "not-wide"] } else { ["wide"] }
}

test "every window gets its one layout, and the other entries of layouts.css agree with that" {
  (queries, sides) = (listed_queries(), edges())
  names = "wide narrow short upright sideways-phone upright-phone fitted not-wide".words().list()
  for width in sides {
    for height in sides {
      met = names.filter(name => meets((width, height), queries.get(name) else panic("unlisted")))
      expect "{width} by {height}: {met.join(" ")}"
        == "{width} by {height}: {layout_names(width, height).join(" ")}"
    }
  }
}
