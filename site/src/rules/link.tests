const tablet = Slice.only(:tablet)
const usa = Slice.only(:usa)

const sample = Link {
  run: Run { experiment: :layout, number: 3 },
  slices: [Slice.everyone(), tablet, Slice.of([:tablet, :usa]), usa],
  position: 3,
  planned: [tablet, usa],
}

// This was worked out in Python. Links that have been sent have to stay readable.
const sample_text = "0000100001000030000300004000020000000003000fj000fg00003000fg1a9650fb"

test "a link is written in the format that has been sent" {
  expect sample.write() == sample_text and Link.read(sample_text) == sample
  expect Experiment.all.map(it => it.name).join(" ") == "button layout timer one_page promo_box"
  expect Segment.all.map(it => it.name[..3]).join(" ")
    == "pho des tab usa ind ger bra jap can jan feb mar apr may jun jul aug sep oct nov dec use no_ hur lin"
}

test "any list and plan read back in their order" (run: Run, picks: List<(List<Segment>, Bool)>) {
  var ledger = Ledger(), planned = List<Slice>()
  for (segments, is_planned) in picks {
    ledger.examine(Slice.of(segments))
    if is_planned and not planned.has(ledger.current()) { planned.insert(0, ledger.current()) }
  }

  link = Link { ..Link.to(run, ledger), planned }
  expect Link.read(link.write()) == link
  expect link.write().bytes.all(it => it is '0'..='9' | 'a'..='z')
}

test "a link that's cut short at either end, or runs on, isn't read" {
  for size in 0..sample_text.size {
    expect Link.read(sample_text[..size]) is none and Link.read(sample_text[size + 1..]) is none
  }

  expect Link.read(sample_text + each("0", ".", "é", sample_text)) is none
}

test "a link with any one character changed isn't read" {
  for at in 0..sample_text.size {
    for other in "019afvzA% ".bytes {
      var damaged: List<u8> = copy sample_text.bytes
      damaged[at] = other
      expect (Link.read(damaged) is none) == (other != sample_text[at])
    }
  }
}

fn forged(numbers: [Number]) -> Link? { Link.read(spell(numbers) + checksum(spell(numbers))) }

test "a link that breaks a rule isn't read, though its checksum is right" {
  expect forged([1, 4, 9999, 1, 2, 1, 0, 3, 3]) is not none

  expect forged([]) is none and forged([2, 4, 9999, 1, 2, 1, 0, 3, 3]) is none
  expect forged([1, 5, 9999, 1, 2, 1, 0, 3, 3]) is none             // There's no such experiment,
  expect forged([1, 4, each(0, 10_000), 1, 2, 1, 0, 3, 3]) is none  // or run,
  expect forged([1, 4, 9999, 2, 2, 1, 0, 3, 3]) is none             // or position.
  expect forged([1, 4, 9999, 0, 0, 0]) is none                      // Nothing is listed.
  expect forged([1, 4, 9999, 1, 2, 1, 0, 3]) is none                // A number is missing,
  expect forged([1, 4, 9999, 1, 2, 0, 0, 3, 3]) is none             // or left over.
  expect forged([1, 4, 9999, 1, 2, 0, 0, 7]) is none                // Every device is left out.
  expect forged([1, 4, 9999, 1, 2, 0, 3, 3]) is none                // A slice is listed twice,
  expect forged([1, 4, 9999, 1, 2, 2, 0, 3, 3, 3]) is none          // or planned twice,
  expect forged([1, 4, 9999, 1, 2, 1, 0, 3, 5]) is none             // or planned and not listed.
}

test "a link that's rewritten by hand is refused, or means what it says" (number: Number) {
  for at in 0..sample.numbers().size {
    var numbers = sample.numbers()
    numbers[at] = number
    if forged(numbers) is some(link) { expect link.numbers() == numbers }
  }
}

test "a checksum doesn't make a link of anything else" (body: List<u8>) {
  expect Link.read(concat([body, checksum(body)])) is none
}
