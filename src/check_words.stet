// The CRC that a frame may end in. `first` is the index of the first byte that it covers.

import crc { HighCrc }
import ./bits { Field }
import ./origins { ends_in_crc }

const crc_tables = HighCrc.of(0x1021, 16)

// Returns the usual 16-bit CRC, which catalogs call CCITT-FALSE or IBM-3740.
pub fn crc_of(bytes: [u8]) -> u16 { u16(crc_tables.update_raw(0xffff, bytes)) }

pub fn has_right_check_word(bytes: [u8], first: u32) -> Bool {
  proved require first + 2 < bytes.size <= u32.max_value()

  claim never panics
  claim result == ends_in_crc(bytes, first)

  end = bytes.size - 2
  bytes.be16(end) == crc_of(bytes[first..end])
}

// Fills in the frame's last two bytes, so all of the others have to be final.
pub fn write_check_word(edit bytes: [u8], first: u32) {
  proved require first + 2 < bytes.size <= u32.max_value()

  claim never panics
  claim ends_in_crc(bytes, first)
  claim every field: Field, kept: u64 {
    if field.fits_in(bytes.size - 2) and field.holds(old bytes, kept) { field.holds(bytes, kept) }
  }

  end = bytes.size - 2
  [high, low] = crc_of(bytes[first..end]).be_bytes()
  bytes[end] = high
  bytes[end + 1] = low
}
