// Lemmas about reading the log a line at a time.
part of store

// True if the line with this number starts at this offset.
spec fn starts_line(log: [u8], at: Int, number: Int) -> Bool {
  0 <= at <= log.size
    and 1 <= number <= log.parts('\n').size
    and log[at..].parts('\n') == log.parts('\n')[number - 1..]
}

proof fn next_line(log: [u8], at: Int, number: Int, line: [u8]) {
  require starts_line(log, at, number), not line.has('\n')
  require at + line.size < log.size, log[at..at + line.size] == line, log[at + line.size] == '\n'
  claim is_line(log, number, line) and starts_line(log, at + line.size + 1, number + 1)
}

proof fn long_line(log: [u8], at: Int, number: Int, before: Inventory) {
  require starts_line(log, at, number), at + records.max_line_bytes < log.size
  require not log[at..at + records.max_line_bytes + 1].has('\n')
  claim is_damaged(log, number, before)

  prove every record: Record {
    if can_follow(before, record) { records.line_of(record).size < records.max_line_bytes }
  } by {
    records.fits_a_line(record)
  }
}
