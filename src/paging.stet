// Cuts a long list into the pages that a client asks for.

pub type PageSize = Int where 1 <= it <= 1000
pub data Page { skip: Size = 0, size: PageSize = 50 }

pub fn Page.of<T>(self, items: [T]) -> [T] {
  claim result.size == min(@size, max(items.size - @skip, 0))
  claim every at in 0..result.size { identical(result[at], items[@skip + at]) }

  items[min(@skip, items.size)..min(@skip + @size, items.size)]
}

// Returns how many of `total` items to skip for the next page, or none if this is the last.
pub fn Page.next(self, total: Size) -> Size? {
  end = @skip + @size
  if end < total { end } else { none }
}

// What a client is sent if it begins with this page, and follows `next` until there's none.
pub spec fn Page.and_the_rest(self, items: [Size]) -> [Size] {
  require items.size <= 1 << 48
  decreases items.size - @skip
  claim result == items[min(@skip, items.size)..]

  skip = @next(items.size) else return @of(items)
  @of(items) + Page { skip, size: @size }.and_the_rest(items)
}
