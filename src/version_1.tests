// Files in version 1 of the layout, for the tests.
import crc
import ./pages { page_size }

// A build that wrote version 1 made these. The pages have trees 0 to 5 at 0,0 to 5,5, with a fanout
// of 4, and the log moves tree 0 to 0,0.5.
pub const saved_pages: [u8] = embed "version_1/pages"
pub const saved_log: [u8] = embed "version_1/log"

// The same file of pages, as version 1 would have written it.
pub fn downgrade(file: [u8]) -> List<u8> {
  var images = List<u8>()
  for number in 0..file.size / page_size {
    var image = copy file[number * page_size..(number + 1) * page_size]
    if number == 0 { image[12] = '1' }
    for at in (if number == 0 { 31 } else { 4008 })..page_size - 8 { image[at] = 0 }
    image.store_le32(0, crc.crc32(u32(number), image[4..]))
    images.append(image)
  }

  images
}
