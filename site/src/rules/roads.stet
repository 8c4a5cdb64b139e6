// Roads are made of short stretches between places. The rules know a place only by its number:
// the depot is first, then come the villages, and the rest are bends and junctions.
import ./ice { Ice }
import ./weather { Tick }

pub const depot = 0
pub const village_count = 7

pub type Place = Size
pub type Village = Int where 1 <= it <= village_count

pub const villages: List<Village> = List.filled_by(village_count, k => Village(k + 1))

pub fn is_village(place: Place) -> Bool { 1 <= place <= village_count }

pub type Surface = land | ice(Ice)

// `ticks` is how long it takes to cross, and `opens` is when the plow will have cleared it.
// The dispatcher books nothing new on a stretch that's resting.
pub data Stretch {
  from: Place,
  to: Place,
  surface: Surface,
  ticks: Size,
  opens: Size = 0,
  is_resting: Bool = false,
}

pub fn Stretch.joins(self, one: Place, other: Place) -> Bool {
  (@from == one and @to == other) or (@from == other and @to == one)
}

pub fn Stretch.other_end(self, place: Place) -> Place {
  if place == @from { @to } else { @from }
}

pub fn Stretch.takes_bookings(self, now: Tick) -> Bool { @opens <= now and not @is_resting }

// The strength of its ice, or none if it's on land.
pub fn Stretch.strength(self) -> Size? {
  if @surface is :ice(sheet) { sheet.strength } else { none }
}

// Whether it will still bear this weight after so much wear and so much thaw. Frost that's still
// to come is never counted on.
pub fn Stretch.bears(self, kilograms: Int, wear: Int, thaw: Int) -> Bool {
  match @surface {
    :land => true
    :ice(sheet) => kilograms <= sheet.strength - wear - sheet.melt(thaw)
  }
}

pub fn Stretch.worn(self, wear: Size) -> Stretch {
  :ice(sheet) = @surface else return self
  Stretch { ..self, surface: :ice(Ice { ..sheet, strength: max(sheet.strength - wear, 0) }) }
}

pub fn Stretch.weathered(self, frost: Size, thaw: Size) -> Stretch {
  :ice(sheet) = @surface else return self
  Stretch { ..self, surface: :ice(sheet.weathered(:plowed, frost, thaw)) }
}

// The stretches that are numbered from `first` up to `end`, which isn't one of them.
pub data Span { first: Size, end: Size } where first <= end

pub fn Span.has(self, id: Size) -> Bool { @first <= id < @end }

// The number that another stretch has, once these are gone and the later ones have moved down.
pub fn Span.renumber(self, id: Size) -> Size {
  require not @has(id)

  if id < @first { id } else { id - (@end - @first) }
}
