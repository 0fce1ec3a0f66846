// What the style sheets ask of a browser. The other tests run in a recent one, and so can't tell.
import html/css_syntax

const sources: [(Str, Str)] = embed "../src/"
const shared_sheet: Str = embed "../style.css"

// Every style sheet of ours that ships, by name.
fn sheets() -> List<(Str, Str)> {
  [("style.css", shared_sheet)] + sources.filter(((name, _)) => name.ends_with(".css"))
}

// --- What a browser has to know ---

// All the CSS that the page may use. People play on phones that can't be updated, so add to this
// only what Safari 16.4, Chrome 109 and Firefox 121 have, which are the oldest that Stet allows.
// The last group is names of our own, and those that Stet's build replaces.
const known_css = """
  @import @keyframes @media !important :after :first-child :focus-visible :has( :hover :is( :not(
  :root

  brightness( calc( clamp( cubic-bezier( drop-shadow( linear-gradient( max( min( minmax(
  radial-gradient( repeat( rgb( var( deg dvh em fr px rem s vw

  absolute align-items alternate and animation at auto auto-fill background backwards balance block
  border border-bottom border-radius box-shadow center central clip color column content contents
  crosshair cursor dashed display dominant-baseline ease-out fill fill-opacity filter flex
  flex-direction flex-wrap font font-size font-style font-variant-numeric font-weight gap grid
  grid-area grid-template grid-template-areas grid-template-columns height infinite inherit inline
  inline-block inset italic justify-content justify-self landscape letter-spacing line-height linear
  list-style margin margin-bottom margin-inline margin-left margin-right margin-top max-width middle
  min-height min-width no-repeat none nowrap opacity or order orientation outline outline-offset
  overflow overflow-x overflow-y padding padding-inline padding-top paint-order pointer
  pointer-events portrait position prefers-reduced-motion reduce relative round scale serif solid
  space-between start stroke stroke-dasharray stroke-dashoffset stroke-linecap stroke-linejoin
  stroke-width tabular-nums text-align text-anchor text-decoration text-wrap touch-action
  transform-origin transition translate transparent user-select visible webkit-tap-highlight-color
  width wrap z-index

  appear board dribble erupt fade-in fly jump masthead notes run spread surface Georgia @palette
  gray warm :global(
  """

const statement_ends = ascii_set("\{};")
const separators = ascii_set(" \n,)/*+<=>[].%")
const digits = ascii_set("-0123456789")

// A function's name keeps its bracket and a number leaves its unit, as in "min(" and "rem".
// Strings, colors in hex and variables are left out.
fn words_of(text: Str) -> List<Text> {
  var words = List<Text>()
  for i, part in text.split('"').list() {
    if i % 2 == 1 { continue }
    for word in part.replace("(", "( ").split_in(separators) {
      if word.starts_with("--") or word.starts_with("#") { continue }
      name = word[word.bytes.skip(0, digits)..]
      if not name.is_empty() and name != "(" { words.push(name) }
    }
  }

  words
}

// The at-rules, pseudo-classes, properties, functions, units and keywords in a sheet. A block
// inside a style rule counts as "nesting".
fn features_of(sheet: Str) -> List<Text> {
  css = css_syntax.strip_comments(sheet)
  var features = List<Text>(), open_blocks = List<Str>(), start = 0
  for end, mark in css.bytes {
    if not statement_ends.has(mark) { continue }
    statement = css[start..end].trim()
    start = end + 1
    if mark == '{' and open_blocks.any(it => not it.starts_with("@")) { features.push("nesting") }
    if mark == '{' and not statement.starts_with("@") {
      selector = statement.replace("::", ":").replace(":", " :")
      features.append(words_of(selector).filter(it => it.starts_with(":")))
    } else {
      features.append(words_of(statement.replace(":", " ")))
    }

    if mark == '{' { open_blocks.push(statement) }
    if mark == '}' { _ = open_blocks.pop() }
  }

  features
}

fn unknown_features(sheet: Str) -> List<Text> {
  known = known_css.words().list()
  features_of(sheet).filter(feature => not known.has(feature))
}

test unknown_features {
  `@media (width <= 9rem) { a:hover { gap: min(-1.5rem, var(--x)) } }` => []
  `@container style(--x: 1) { a { gap: 0 } }`                          => ["@container", "style("]
  `a { @media (width <= 9rem) { gap: 0 } }`                            => ["nesting"]
  `a { gap: 0; b { gap: 0 } }`                                         => ["nesting"]
  `a:popover-open { zoom: 2 }`                                         => [":popover-open", "zoom"]
  `a { width: round(2cqw); text-wrap: pretty }`                        => ["round(", "cqw", "pretty"]
}

test "the style sheets ask nothing new of a browser" {
  var unknown = Set<Text>()
  for (name, sheet) in sheets() {
    for feature in unknown_features(sheet) { unknown.add("{name}: {feature}") }
  }

  expect unknown == Set<Text>()
}

test "style.css imports no sheet of ours, which these tests would miss" {
  expect shared_sheet.lines().filter(line => line.contains("@import")) == [`@import "stet/look";`]
}
