// Facts about text, for the proofs of what a notice says.

// Each part can be found in the joined text. The induction takes off the last.
pub proof fn joining_keeps_parts(parts: [[u8]], separator: [u8]) {
  claim every part in parts { parts.join(separator).contains(part) }

  if parts.size > 1 {
    spec front = parts[..parts.size - 1]
    joining_keeps_parts(front, separator)
    adding_keeps_part(
      front.join(separator) + separator,
      parts[parts.size - 1],
      "",
      parts[parts.size - 1],
    )
  }
}

proof fn adding_keeps_part(before: [u8], text: [u8], after: [u8], part: [u8]) {
  require text.contains(part)
  claim (before + text + after).contains(part)
}
