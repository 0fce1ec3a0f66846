// Every street that can be played, and the name that it has in the page's address.
import ./builder { Scale, build }
import ./round { stops }
import ../rules/puzzle { Puzzle }

pub const last_number = 99_999

pub type StreetNumber = Int where 1 <= it <= last_number

pub type Place = stop(Size) | numbered(Scale, StreetNumber)

const trees: List<Text> = [
  "Acacia", "Birch", "Cedar", "Elm", "Fig", "Hazel", "Juniper", "Larch", "Magnolia", "Olive",
  "Poplar", "Rowan", "Willow",
]

pub fn Place.name(self) -> Text {
  match self {
    :stop(index) => stops[index].name
    :numbered(scale, number) => "{trees[number % trees.size]} {scale.title}"
  }
}

pub fn Place.caption(self) -> Text {
  match self {
    :stop(index) => "Street {index + 1} of {stops.size}"
    :numbered(scale, number) => "{scale.title} no. {number}"
  }
}

pub fn Place.advice(self) -> Text {
  match self {
    :stop(index) => stops[index].advice
    :numbered(_, _) => "It has one answer, and needs no guessing. Send a friend this page's address, and they'll get the same street."
  }
}

pub fn Place.slug(self) -> Text {
  match self {
    :stop(_) => @name().lower_ascii().replace(" ", "-")
    :numbered(scale, number) => "{scale.name}-{number}"
  }
}

pub fn Place.from_slug(slug: Str) -> Place? {
  for index in 0..stops.size {
    if Place.stop(index).slug() == slug { return :stop(index) }
  }

  (scale, number) = slug.cut('-')
  :numbered(try Scale.from_name(scale), try StreetNumber.of(try (try number).to_int()))
}

// After the round, the town goes on for ever.
pub fn Place.next(self) -> Place {
  match self {
    :stop(index) if index + 1 < stops.size => :stop(index + 1)
    :stop(_) => :numbered(:boulevard, 1)
    :numbered(scale, number) => :numbered(scale, number % last_number + 1)
  }
}

pub fn Place.load(self) -> Puzzle {
  match self {
    :stop(index) => Puzzle.of(stops[index].street()) else panic("a stop can't be worked out")
    :numbered(scale, number) => build(scale, number)
  }
}
