// Shares the burned pages out among the parts that the clerk files. It's given nothing but those
// pages, so a part can't tell what was hidden or how the boxes were drawn.
import ./bitmap { Bitmap }
import ./pdf { Dpi, Image }

// Where a page is in the filing. Both count from 1.
pub data Place { part: Int, page_in_part: Int }

pub type Part { pub readonly number: Int, pub readonly dpi: Dpi, pub readonly images: List<Image> }

pub fn Part.first(dpi: Dpi) -> Part { Part { number: 1, dpi, images: [] } }

pub fn Part.file(self) -> List<u8> { pdf.encode(@images, @dpi) }

pub fn Part.last_place(self) -> Place { Place { part: @number, page_in_part: @images.size } }

// Why a page can't be filed.
pub type Misfit = too_long(Dpi)

pub Misfit is Shown {
  fn text(self) -> Text {
    match self {
      :too_long(dpi) =>
        "is over 200 inches across or down at {dpi} dpi, which PDF readers can't show"
    }
  }
}

pub fn Part.add(edit self, page: Bitmap) {
  if max(page.width, page.height) > 200 * @dpi { fail Misfit.too_long(@dpi) }
  @images.push(Image.of(page))
}
