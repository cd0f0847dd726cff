// Puts a text's size and checksum in front of it, so that damage is noticed. The size shows
// anything that's been cut or added. A CRC-32 shows any change within four bytes in a row, and so
// any change of one character that keeps the size.
//
// Every version of the saved format is sealed this way, so that one that's newer can be told from
// one that's damaged.

import crc

pub fn seal(content: Str) -> Text { "{content.size} {crc.crc32(0, content)} {content}" }

// Returns what was sealed, or none if the text isn't exactly what `seal` returns for that.
pub fn unseal(text: Str) -> Str? {
  (size, after_size) = text.cut(' ')
  (checksum, after_checksum) = (try after_size).cut(' ')
  content = try after_checksum
  if size == "{content.size}" and checksum == "{crc.crc32(0, content)}" { content } else { none }
}

pub proof fn sealed_text_opens(content: Str) { claim unseal(seal(content)) == content }

// So a text that's cut short or has anything put after it is refused.
pub proof fn no_other_length_opens(text: Str, longer: Str) {
  require longer.starts_with(text) and longer.size > text.size
  claim unseal(text) is none or unseal(longer) is none
}

// A change to the size or the checksum themselves is left to the tests.
pub proof fn no_changed_content_opens(text: Str, changed: Str, at: Int) {
  require unseal(text) is some(content) and text.size - content.size <= at < text.size
  require changed.size == text.size and changed[at] != text[at]
  require changed.bytes == text.bytes.with_item_at(at, changed[at])
  claim unseal(changed) is none

  sealed = unseal(text) else return
  crc.crc32_shows_change(0, sealed, at - (text.size - sealed.size), changed[at])
}
