// Saves the pages, the parts and the reports in the folder that's being made.
import file_trees { TreeWriter }
import ./bitmap { Bitmap }
import ./file_names
import ./filing { Part, Place }
import ./pbm
import ./pdf
import ./png
import ./public_index
import ./refusal { Refusal }
import ./report { PageReport }
import ./sheet

// Every file is written here.
fn save(edit folder: TreeWriter, name: Str, contents: [u8]) {
  folder.add_file(name, fill: add => add(contents))
}

pub fn save_page(edit folder: TreeWriter, number: Int, page: Bitmap, has_picture: Bool) {
  // It saves this page's pixels under its number, and nothing else but a picture of them.
  claim if succeeds {
    any save(_, name, file) returned _ { name == file_names.page(number) and pbm.shows(file, page) }
  }

  claim before save(_, name, file) {
    (name == file_names.page(number) and pbm.shows(file, page))
      or (name == file_names.picture(number) and file == png.encode(page))
  }

  save(edit folder, file_names.page(number), pbm.encode(page))
  if has_picture {
    save(edit folder, file_names.picture(number), png.encode(page))
  }
}

fn save_part(edit folder: TreeWriter, part: Part) {
  proved require not part.document.images.is_empty()
  claim if succeeds { save.calls.size == 1 }
  claim before save(_, name, file) {
    name == file_names.part(part.number) and file == part.file() and file.size <= part.max_bytes
  }

  save(edit folder, file_names.part(part.number), part.file())
}

pub fn file_page(edit folder: TreeWriter, edit part: Part, number: Int, page: Bitmap) -> Place {
  claim part.is_like(old part)

  // The page is filed once, at the place that's returned.
  claim if succeeds {
    result == part.last_place()
      and result.follows((old part).last_place())
      and part.document.images.last() == pdf.Image.of(page)
  }

  // A part is saved just when the next one starts.
  claim if succeeds { save_part.calls.size == part.number - old part.number }
  claim before save_part(_, saved) { saved == old part }
  claim never uses save except [save_part]

  full = part.add(page) catch misfit { fail Refusal { message: "page {number} {misfit}" } }
  if full is some(finished) { save_part(edit folder, finished) }
  part.last_place()
}

pub fn write_reports(edit folder: TreeWriter, pages: [PageReport]) {
  claim if succeeds {
    any save(_, name, file) returned _ {
      name == "blackouts.csv" and file == report.table_of(pages).bytes
    }
  }

  claim if succeeds {
    any save(_, name, file) returned _ {
      name == "review.html" and file == sheet.render(pages).text().bytes
    }
  }

  claim save.calls.size <= 2

  save(edit folder, file_names.blackouts, report.table_of(pages))
  save(edit folder, file_names.sheet, sheet.render(pages).text())
}

pub fn finish_filing(edit folder: TreeWriter, last_part: Part, pages: [PageReport]) {
  proved require not last_part.document.images.is_empty()
  claim if succeeds {
    any save_part(_, saved) returned _ { saved == last_part }
  }

  claim if succeeds {
    any save(_, name, file) returned _ {
      name == "filing/index.csv" and file == public_index.render(pages).bytes
    }
  }

  claim save_part.calls.size <= 1 and save.calls.size <= 2

  save_part(edit folder, last_part)
  save(edit folder, file_names.index, public_index.render(pages))
}
