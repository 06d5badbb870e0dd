// Shares the burned pages out among the parts that the clerk files. It's given nothing but those
// pages, so a part can't tell what was hidden or how the boxes were drawn.
import ./bitmap { Bitmap }
import ./pdf { Document, Dpi, Image }

// Where a page is in the filing. Both count from 1.
pub data Place { part: Int, page_in_part: Int }

pub type MaxBytes = Int where it >= 1, "must be 1 or more"

pub type Part {
  pub readonly number: Int,
  pub readonly max_bytes: MaxBytes,
  pub readonly document: Document,
}

pub fn Part.first(dpi: Dpi, max_bytes: MaxBytes?) -> Part {
  limit = min(max_bytes else pdf.max_size, pdf.max_size)
  Part { number: 1, max_bytes: limit, document: Document(dpi) }
}

pub fn Part.file(self) -> List<u8> { @document.encode() }

pub fn Part.last_place(self) -> Place {
  Place { part: @number, page_in_part: @document.images.size }
}

// Why a page can't be filed.
pub type Misfit = too_long(Dpi) | too_many_bytes(Int)

pub Misfit is Shown {
  fn text(self) -> Text {
    match self {
      :too_long(dpi) =>
        "is over 200 inches across or down at {dpi} dpi, which PDF readers can't show"
      :too_many_bytes(size) => "needs a part of {size} bytes by itself, which is over --max-bytes"
    }
  }
}

// Adds the next page. If this part has no room for it, it becomes the next part, and the one that's
// full is returned.
pub fn Part.add(edit self, page: Bitmap) -> Part? {
  dpi = @document.dpi
  if max(page.width, page.height) > 200 * dpi { fail Misfit.too_long(dpi) }

  image = Image.of(page)
  if @document.size_with(image) <= @max_bytes {
    @document.add(image)
    return none
  }

  var document = Document(dpi)
  size_alone = document.size_with(image)
  if size_alone > @max_bytes { fail Misfit.too_many_bytes(size_alone) }
  document.add(image)
  replace(edit self, Part { number: @number + 1, max_bytes: @max_bytes, document })
}
