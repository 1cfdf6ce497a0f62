// Sets of playthroughs, with a bit for each, and the vector code that counts their overlaps.

pub const page_bits = 512

// A page is the size of a cache line, and of an AVX-512 vector.
pub type Page = [u64; 8]
pub const empty_page: Page = [0; 8]

// A count that has a limit looks at it after each run of this many pages.
const pages_between_checks = 32

pub inline fn set_bit(edit page: Page, bit: Int) {
  require 0 <= bit < page_bits

  page[bit >> 6] |= u64(1) << (bit & 63)
}

// A set that leaves out its empty pages, so that a rare event takes little memory and time,
// and equal sets compare as equal.
// pages[i] holds the positions from page_numbers[i] * page_bits on.
pub type Bitmap { page_numbers: List<u32>, pages: List<Page> } where page_numbers.size == pages.size

pub fn Bitmap.new() -> Bitmap { Bitmap { page_numbers: [], pages: [] } }

// Pages have to be added in rising order, and not left empty.
pub fn Bitmap.add_page(edit self, number: Size, page: Page) {
  require @page_numbers.is_empty() or @page_numbers[@page_numbers.size - 1] < number

  @page_numbers.push(u32(number))
  @pages.push(page)
}

// The position can't be on an earlier page than the last one that was added.
pub inline fn Bitmap.add(edit self, position: Size) {
  number = position / page_bits
  if @page_numbers.last() != u32(number) { @add_page(number, empty_page) }
  set_bit(edit @pages[@pages.size - 1], position % page_bits)
}

pub fn Bitmap.first(self) -> Size? {
  page = try @pages.first()
  word = try page.find_where(bits => bits != 0)
  Int(@page_numbers[0]) * page_bits + word * 64 + page[word].trailing_zeros()
}

// Returns the positions that are in the mask too.
pub fn Bitmap.within(self, mask: Mask) -> Bitmap {
  var kept = Bitmap.new()
  for i, number in @page_numbers {
    var page = @pages[i]
    for k in 0..8 { page[k] &= mask.pages[number][k] }
    if page != empty_page { kept.add_page(number, page) }
  }

  kept
}

// Returns how many positions are in both sets. The mask has to be long enough for them all.
pub fn Bitmap.count_in(self, mask: Mask) -> Size { count_common(@page_numbers, @pages, mask.pages) }

// Like count_in, but gives up as soon as the count is over the limit.
pub fn Bitmap.count_in_up_to(self, mask: Mask, limit: Size) -> Size? {
  var total = 0
  for start in 0..@pages.size by pages_between_checks {
    end = min(start + pages_between_checks, @pages.size)
    total += count_common(@page_numbers[start..end], @pages[start..end], mask.pages)
    if total > limit { return none }
  }

  total
}

simd fn count_common(page_numbers: [u32], pages: [Page], mask: [Page]) -> Size {
  require page_numbers.size == pages.size

  // With AVX-512, a page takes one AND and one bit count. It adds at most 512, so this can't wrap.
  var total: u64 = 0
  for i, page in pages {
    other = mask[page_numbers[i]]
    for k in 0..8 { total +%= u64.wrap((page[k] & other[k]).count_ones()) }
  }

  Int(total)
}

// A set that keeps all of its pages, so that a Bitmap's page finds its partner without a search.
pub type Mask { pages: List<Page> }

// Returns a mask that has every position on enough pages for `size` of them.
pub fn Mask.full(size: Size) -> Mask {
  Mask { pages: List.filled(size.ceil_div(page_bits), [u64.max_value(); 8]) }
}

pub fn Mask.remove(edit self, position: Size) {
  bit = position % page_bits
  @pages[position / page_bits][bit >> 6] &= ~(u64(1) << (bit & 63))
}

pub simd fn Mask.intersection(self, bitmap: Bitmap) -> Mask {
  var pages = List.filled(@pages.size, empty_page)
  for i, number in bitmap.page_numbers {
    for k in 0..8 { pages[number][k] = @pages[number][k] & bitmap.pages[i][k] }
  }

  Mask { pages }
}
