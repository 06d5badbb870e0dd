// Shares the burned pages out among the parts that the clerk files. It's given nothing but those
// pages, so a part can't tell what was hidden or how the boxes were drawn.
import ./bitmap { Bitmap }
import ./pdf { Document, Dpi, Image }

// Where a page is in the filing. Both count from 1.
pub data Place { part: Int, page_in_part: Int }

pub spec fn Place.follows(self, before: Place) -> Bool {
  (@part == before.part and @page_in_part == before.page_in_part + 1)
    or (@part == before.part + 1 and @page_in_part == 1)
}

pub type MaxBytes = Int where it >= 1, "must be 1 or more"

pub type Part {
  pub readonly number: Int,
  pub readonly max_bytes: MaxBytes,
  pub readonly document: Document,
}
  claim @max_bytes <= pdf.max_size
  claim @document.images.is_empty() or @document.size() <= @max_bytes

pub fn Part.first(dpi: Dpi, max_bytes: MaxBytes?) -> Part {
  claim result.number == 1 and result.document.images.is_empty() and result.document.dpi == dpi
  claim if max_bytes is some(given) and given <= pdf.max_size {
    result.max_bytes == given
  } else {
    result.max_bytes == pdf.max_size
  }

  limit = min(max_bytes else pdf.max_size, pdf.max_size)
  Part { number: 1, max_bytes: limit, document: Document(dpi) }
}

pub spec fn Part.is_like(self, other: Part) -> Bool {
  @max_bytes == other.max_bytes and @document.dpi == other.document.dpi
}

pub fn Part.file(self) -> List<u8> {
  claim if not @document.images.is_empty() { result.size <= @max_bytes }

  @document.encode()
}

pub fn Part.last_place(self) -> Place {
  Place { part: @number, page_in_part: @document.images.size }
}

// Why a page can't be filed.
pub type Misfit = too_long(Dpi) | too_many_bytes(Int)

pub Misfit is Shown {
  fn text(self) -> Text {
    match self {
      :too_long(dpi) =>
        "is over 200 inches across or down at {dpi} dpi, which PDF readers can't show"
      :too_many_bytes(size) => "needs a part of {size} bytes by itself, which is over --max-bytes"
    }
  }
}

// Adds the next page. If this part has no room for it, it becomes the next part, and the one that's
// full is returned.
pub fn Part.add(edit self, page: Bitmap) -> Part? {
  claim @is_like(old self)

  // The page goes after the others if it fits there, and otherwise it starts the next part.
  claim if succeeds {
    if (old @document).size_with(Image.of(page)) <= @max_bytes {
      result is none
        and @number == old @number
        and @document.images == old @document.images + [Image.of(page)]
    } else {
      result == old self and @number == old @number + 1 and @document.images == [Image.of(page)]
    }
  }

  // No part is left empty.
  claim if succeeds and result is some(full) { not full.document.images.is_empty() }

  // A page that's over 200 inches is refused, and no other is if it fits in a part by itself.
  claim if max(page.width, page.height) > 200 * @document.dpi {
    fails
  } else if Document(@document.dpi).size_with(Image.of(page)) <= @max_bytes {
    succeeds
  }

  dpi = @document.dpi
  if max(page.width, page.height) > 200 * dpi { fail Misfit.too_long(dpi) }

  image = Image.of(page)
  if @document.size_with(image) <= @max_bytes {
    @document.add(image)
    return none
  }

  var document = Document(dpi)
  size_alone = document.size_with(image)
  if size_alone > @max_bytes { fail Misfit.too_many_bytes(size_alone) }
  document.add(image)
  replace(edit self, Part { number: @number + 1, max_bytes: @max_bytes, document })
}
