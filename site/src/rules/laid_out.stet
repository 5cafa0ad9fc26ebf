// A statement that has been laid onto pages.
import ./flow { Part }
import ./pagination { Block, Keep, Page, Room }

// `page_digits` is the room that was kept for each page number. `keeps` has the waived ones too.
// `left_out` says of each band in the template whether it's an optional notice that isn't placed.
pub data Layout {
  room: Room,
  pages: List<Page>,
  page_digits: Int,
  keeps: List<Keep>,
  left_out: List<Bool>,
}

// All that's placed, from the first page to the last.
pub spec fn Layout.parts(self) -> [Part] { @blocks().map(block => block.part) }

pub spec fn Layout.blocks(self) -> [Block] { @pages.flat_map(page => page.blocks) }

// The lines that are left empty on the page at `index`.
pub fn Layout.spare_lines(self, index: Int) -> Int {
  blocks = @pages[index].blocks
  carried = if index + 1 < @pages.size { @room.carried } else { 0 }
  repeated = blocks.first()?.repeat_height else 0
  @room.on_page(index) - repeated - blocks.sum(block => block.height) - carried
}

// Whether the break after `page` parts a keep, waived or not.
pub fn Layout.parts_keep_after(self, page: Page) -> Bool {
  @keeps.any(keep => keep.is_parted_at(page.end()))
}

pub fn Layout.parting_breaks(self) -> Int { @pages.count(page => @parts_keep_after(page)) }
