// Builds records for the tests.

import ./record { Address, Record, Run }

pub fn chained(
  take body: Record,
  head: Address,
  previous: Address? = none,
  next: Address? = none,
) -> Record {
  body.set_chain(head, previous, next)
  body
}

pub fn file_with(start: Size, end: Size, runs: [Run]) -> Record {
  var file = Record.file(start, end)
  for run in runs { file.push_run(run) }
  file
}
