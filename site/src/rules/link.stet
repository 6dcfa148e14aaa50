// What a link holds, and how that's written after its "#".
//
// It's a row of numbers, and then their checksum. The first six are the format, the experiment, the
// run, the position on show, and how many slices are listed and planned. Each of those slices then
// has a number, with a bit set for each segment that it leaves out.
//
// Links that have been sent rely on the order of the experiments' and the segments' tables.

import crc
import ./experiments { Experiment }
import ./ledger { Ledger }
import ./notebook { Run, RunNumber }
import ./plan { are_distinct }
import ./segments { Segment }
import ./slice { Slice }

const format = 1
const header_size = 6
const checksum_size = 8

// Five digits in base 32 have a bit for each segment. They're letters and figures alone, since a
// chat program may take any other mark for punctuation.
const number_size = 5
type Number = Int where 0 <= it < 1 << 25

// `planned` is empty if there's no retest. No outcome is sent, so a link can't forge one.
pub data Link { run: Run, slices: List<Slice>, position: Int, planned: List<Slice> }
  where is_coherent(slices, position, planned)

fn is_coherent(slices: [Slice], position: Int, planned: [Slice]) -> Bool {
  0 <= position < slices.size
    and are_distinct(slices)
    and are_distinct(planned)
    and planned.all(slice => slices.has(slice))
}

pub fn Link.to(run: Run, ledger: Ledger) -> Link {
  Link {
    run,
    slices: ledger.slices,
    position: ledger.position,
    planned: ledger.plan?.slices else [],
  }
}

pub fn Link.write(self) -> Text {
  body = spell(@numbers())
  body + checksum(body)
}

// It's none if the text is cut short or damaged, or isn't a link at all.
pub fn Link.read(text: [u8]) -> Link? {
  if text.size < checksum_size { return none }
  body = text[..text.size - checksum_size]
  if text[body.size..] != checksum(body).bytes { return none }
  Link.from_numbers(try numbers_in(body))
}

fn Link.numbers(self) -> List<Number> {
  header: List<Number> = [
    format,
    Int(@run.experiment),
    @run.number,
    @position,
    @slices.size,
    @planned.size,
  ]
  header + @slices.map(bits_of) + @planned.map(bits_of)
}

fn Link.from_numbers(numbers: [Number]) -> Link? {
  [its_format, experiment, number, position, listed_size, planned_size, ..] =
    numbers else return none
  if its_format != format or numbers.size != header_size + listed_size + planned_size {
    return none
  }

  run = Run { experiment: try Experiment.all.get(experiment), number: try RunNumber.of(number) }
  slices = try slices_from(numbers[header_size..header_size + listed_size])
  planned = try slices_from(numbers[header_size + listed_size..])
  if is_coherent(slices, position, planned) {
    Link { run, slices, position, planned }
  } else {
    none
  }
}

fn bits_of(slice: Slice) -> Number {
  Segment.all.sum(segment => if slice.keeps(segment) { 0 } else { 1 << Int(segment) })
}

fn slices_from(numbers: [Number]) -> List<Slice>? {
  var slices = List<Slice>()
  for bits in numbers {
    slices.push(try Slice.leaving_out(Segment.all.filter(it => ((bits >> Int(it)) & 1) == 1)))
  }

  slices
}

fn spell(numbers: [Number]) -> Text {
  var text = ""
  for number in numbers { text.add(number.to_radix(32, width: number_size)) }
  text
}

fn numbers_in(body: [u8]) -> List<Number>? {
  if body.size % number_size != 0 { return none }

  var numbers = List<Number>()
  for at in 0..body.size by number_size {
    numbers.push(try body[at..at + number_size].parse_digits(32))
  }

  numbers
}

fn checksum(body: [u8]) -> Text { Int(crc.crc32(0, body)).hex(checksum_size) }
