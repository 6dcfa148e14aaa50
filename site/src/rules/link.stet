// What a link holds, and how that's written after its "#".
//
// It's a row of numbers, and then their checksum. The first six are the format, the experiment, the
// run, the position on show, and how many slices are listed and planned. Each of those slices then
// has a number, with a bit set for each segment that it leaves out.
//
// Links that have been sent rely on the order of the experiments' and the segments' tables.

import codec
import crc
import ./experiments { Experiment }
import ./ledger { Ledger }
import ./notebook { Run, RunNumber }
import ./plan { are_distinct }
import ./segments { Segment }
import ./slice { Slice }

const format = 1
const header_size = 6
const checksum_size = 8

// Five digits in base 32 have a bit for each segment. They're letters and figures alone, since a
// chat program may take any other mark for punctuation.
const number_size = 5
type Number = Int where 0 <= it < 1 << 25

// `planned` is empty if there's no retest. No outcome is sent, so a link can't forge one.
pub data Link { run: Run, slices: List<Slice>, position: Int, planned: List<Slice> }
  where is_coherent(slices, position, planned)

fn is_coherent(slices: [Slice], position: Int, planned: [Slice]) -> Bool {
  0 <= position < slices.size
    and are_distinct(slices)
    and are_distinct(planned)
    and planned.all(slice => slices.has(slice))
}

pub fn Link.to(run: Run, ledger: Ledger) -> Link {
  claim result.run == run and result.slices == ledger.slices and result.position == ledger.position
  claim if ledger.plan is some(plan) {
    result.planned == plan.slices
  } else {
    result.planned.is_empty()
  }

  Link {
    run,
    slices: ledger.slices,
    position: ledger.position,
    planned: ledger.plan?.slices else [],
  }
}

pub fn Link.write(self) -> Text {
  body = spell(@numbers())
  body + checksum(body)
}

// It's none if the text is cut short or damaged, or isn't a link at all.
pub fn Link.read(text: [u8]) -> Link? {
  if text.size < checksum_size { return none }
  body = text[..text.size - checksum_size]
  if text[body.size..] != checksum(body).bytes { return none }
  Link.from_numbers(try numbers_in(body))
}

fn Link.numbers(self) -> List<Number> {
  header: List<Number> = [
    format,
    Int(@run.experiment),
    @run.number,
    @position,
    @slices.size,
    @planned.size,
  ]
  header + @slices.map(bits_of) + @planned.map(bits_of)
}

fn Link.from_numbers(numbers: [Number]) -> Link? {
  [its_format, experiment, number, position, listed_size, planned_size, ..] =
    numbers else return none
  if its_format != format or numbers.size != header_size + listed_size + planned_size {
    return none
  }

  run = Run { experiment: try Experiment.all.get(experiment), number: try RunNumber.of(number) }
  slices = try slices_from(numbers[header_size..header_size + listed_size])
  planned = try slices_from(numbers[header_size + listed_size..])
  if is_coherent(slices, position, planned) {
    Link { run, slices, position, planned }
  } else {
    none
  }
}

spec fn holds(bits: Number, slice: Slice) -> Bool {
  every segment: Segment { has_bit(bits, segment) == not slice.keeps(segment) }
}

fn bits_of(slice: Slice) -> Number {
  claim holds(result, slice)

  var bits: Number = 0
  for done, segment in Segment.all {
    invariant every other: Segment {
      has_bit(bits, other) == (Int(other) < done and not slice.keeps(other))
    }

    if not slice.keeps(segment) { bits = with_bit(bits, segment) }
  }

  bits
}

fn with_bit(bits: Number, segment: Segment) -> Number {
  claim every other: Segment {
    has_bit(result, other) == (other == segment or has_bit(bits, other))
  }

  bits | (1 << Int(segment))
}

fn has_bit(bits: Number, segment: Segment) -> Bool { ((bits >> Int(segment)) & 1) == 1 }

fn slice_from(bits: Number) -> Slice? {
  claim every slice: Slice {
    if holds(bits, slice) { result == slice }
  }

  left_out = Segment.all.filter(segment => has_bit(bits, segment))
  Slice.leaving_out(left_out)
}

fn slices_from(numbers: [Number]) -> List<Slice>? {
  claim (result is none) == any bits in numbers { slice_from(bits) is none }
  claim if result is some(slices) {
    slices.size == numbers.size and every i, bits in numbers { slice_from(bits) == slices[i] }
  }

  var slices = List<Slice>()
  for bits in numbers { slices.push(try slice_from(bits)) }
  slices
}

fn spell(numbers: [Number]) -> Text {
  claim result.size == numbers.size * number_size
  claim every i, number in numbers { number_at(result, i * number_size) == number }

  var text = ""
  for number in numbers {
    for shift in [20, 15, 10, 5, 0] { text.push(((number >> shift) & 31).base36_digit()) }
  }

  text
}

fn number_at(text: [u8], at: Int) -> Number? {
  var number = 0
  for place in 0..number_size { number = number * 32 + try text[at + place].to_digit(32) }
  number
}

fn numbers_in(body: [u8]) -> List<Number>? {
  spec count = body.size / number_size
  claim (result is none)
    == (body.size % number_size != 0
      or any i in 0..count { number_at(body, i * number_size) is none })
  claim if result is some(numbers) {
    numbers.size == count
      and every i, number in numbers { number_at(body, i * number_size) == number }
  }

  if body.size % number_size != 0 { return none }

  var numbers = List<Number>()
  for i in 0..body.size / number_size { numbers.push(try number_at(body, i * number_size)) }
  numbers
}

fn checksum(body: [u8]) -> Text {
  claim result.size == checksum_size

  var bytes = List<u8>()
  bytes.put_be32(crc.crc32(0, body))
  codec.hex(bytes)
}

// Whoever opens a whole link gets the same run, list, slice and plan.
pub proof fn a_link_reads_back(link: Link) {
  claim if link.write() returns text { Link.read(text) == link }

  if link.write() returns text {
    numbers = link.numbers()
    body = spell(numbers)
    prove text.bytes[..text.size - checksum_size] == body.bytes
    prove numbers_in(body) == numbers
    numbers_read_back(link)
  }
}

proof fn numbers_read_back(link: Link) {
  claim if link.numbers() returns numbers { Link.from_numbers(numbers) == link }

  if link.numbers() returns numbers {
    end = header_size + link.slices.size
    prove every i, slice in link.slices { holds(numbers[header_size + i], slice) }
    prove every i, slice in link.planned { holds(numbers[end + i], slice) }
    prove slices_from(numbers[header_size..end]) == link.slices
    prove slices_from(numbers[end..]) == link.planned
    prove Experiment.all.get(numbers[1]) == link.run.experiment
    if slices_from(numbers[header_size..end]) is some(slices)
        and slices_from(numbers[end..]) is some(planned) {
      equal_lists_agree(slices, link.slices)
      equal_lists_agree(planned, link.planned)
      prove is_coherent(link.slices, link.position, link.planned)
      prove are_distinct(slices) and are_distinct(planned)
      prove every i, slice in planned {
        link.slices.has(link.planned[i]) and slice == link.planned[i]
      }

      prove every slice in planned { slices.has(slice) }
      prove is_coherent(slices, link.position, planned)
    }
  }
}

// Equal slices may hold their segments in different orders, so the prover has to be shown this.
proof fn equal_lists_agree(first: [Slice], second: [Slice]) {
  require first == second
  claim if are_distinct(second) { are_distinct(first) }
  claim every slice: Slice { first.has(slice) == second.has(slice) }

  prove every i, slice in first { slice == second[i] }
}

// The header says how long a link is, so this doesn't rely on the checksum.
pub proof fn a_link_cut_short_is_refused(link: Link, size: Size) {
  claim if link.write() returns text and size < text.size { Link.read(text.bytes[..size]) is none }

  if link.write() returns text and checksum_size <= size < text.size {
    numbers = link.numbers()
    body = text.bytes[..size][..size - checksum_size]
    if numbers_in(body) is some(left) and left.size >= header_size {
      prove left.size < numbers.size
      prove every i in 0..header_size {
        number_at(body, i * number_size) == number_at(spell(numbers), i * number_size)
      }

      prove left[4] == numbers[4] and left[5] == numbers[5]
    }
  }
}
