// Cuts a long list into numbered pages.

const page_size = 20

pub data Paging { page: Size, page_count: Size } where 1 <= page <= page_count

// A page that doesn't exist becomes the nearest one that does, since a list can shrink while it's
// being read.
pub fn Paging.new(total: Size, wanted: Int) -> Paging {
  page_count = max(1, total.ceil_div(page_size))
  Paging { page: wanted.clamp(1, page_count), page_count }
}

pub inline fn Paging.part_of<T: Copy + Owned>(self, items: [T]) -> List<T> {
  start = (@page - 1) * page_size
  items[start..min(start + page_size, items.size)]
}

test "the pages have every item once, in order" {
  items = List.filled_by(each(0, 1, 20, 21, 45), i => i)
  var read = List<Int>()
  for page in 1..=Paging(items.size, 1).page_count {
    read.extend(Paging(items.size, page).part_of(items))
  }

  expect read == items
}

expect Paging(21, -4) == Paging { page: 1, page_count: 2 }
expect Paging(40, Int.max_value()) == Paging { page: 2, page_count: 2 }
