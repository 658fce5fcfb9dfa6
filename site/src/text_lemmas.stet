// Facts about text, for the proofs of what a notice says.

pub proof fn joining_keeps_parts(parts: [[u8]], separator: [u8]) {
  claim every part in parts { parts.join(separator).contains(part) }

  if parts.size > 1 {
    spec front = parts[..parts.size - 1]
    joining_keeps_parts(front, separator)
    prove every part in front { parts.join(separator).contains(part) } by {
      adding_keeps_part("", front.join(separator), separator + parts[parts.size - 1], part)
    }

    adding_keeps_part(
      front.join(separator) + separator,
      parts[parts.size - 1],
      "",
      parts[parts.size - 1],
    )
  }
}

proof fn adding_keeps_part(before: [u8], text: [u8], after: [u8], part: [u8]) {
  require text.contains(part)
  claim (before + text + after).contains(part)

  prove every at in 0..=text.size {
    if appears_at(text, part, at) { appears_at(before + text + after, part, before.size + at) }
  }
}
