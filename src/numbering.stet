// Turns the numbers that each scanner gave its labels into numbers for the whole trace.

pub type Labeling = List<List<u8>>

pub type Numbering {
  numbers: Map<List<u8>, u32> = Map(),
  pub readonly texts: List<Text> = [],
  pub readonly by_scanner: List<List<u32>> = [],
  first_new: Size = 0,  // The number that the current batch's scanner gave its first new label.
  pub readonly labels: ProofOnly<Labeling> = proof_only([]),
}
  claim @labels.size == @texts.size and every number, label in @labels {
    @texts[number].bytes == label and is_utf8(label) and @numbers.get(label) == number
  }
  claim every label, number in @numbers { @labels.get(number) == label }
  claim every numbers in @by_scanner {
    every number in numbers { number < @labels.size }
  }

// The list, with the label at its end if it's new.
pub spec fn with_label(labels: Labeling, label: [u8]) -> Labeling {
  if labels.has(label) { labels } else { labels + [label] }
}

// The labels that a scanner's numbers stand for, as far as they've been met.
pub spec fn Numbering.known(self, scanner: Int) -> Labeling {
  if @by_scanner.get(scanner) is some(numbers) {
    numbers.map(number => @labels.get(number) else [])
  } else {
    []
  }
}

// A batch is under way, whose scanner has these labels, and first met the new ones in it.
pub spec fn Numbering.is_reading(self, scanner: Int, all: Labeling, new: [List<u8>]) -> Bool {
  @by_scanner.get(scanner) is some(numbers)
    and @first_new <= numbers.size <= all.size
    and all[@first_new..] == new
    and every scanned, number in numbers { @labels.get(number) == all[scanned] }
}

pub fn Numbering.new() -> Numbering { Numbering {} }

pub fn Numbering.into_texts(take self) -> List<Text> { take @texts }

pub fn Numbering.start_batch(edit self, scanner: Size, new: ProofOnly<Labeling>) {
  claim @labels == old @labels and @is_reading(scanner, (old self).known(scanner) + new, new)

  @by_scanner.grow_to(scanner + 1, [])
  @first_new = @by_scanner[scanner].size
}

pub fn Numbering.end_batch(self, scanner: Size, new: [List<u8>], all: ProofOnly<Labeling>) {
  proved require @is_reading(scanner, all, new)
  claim @known(scanner) == all

  if @by_scanner[scanner].size != @first_new + new.size {
    panic("each of a batch's new labels is on one of its lines")
  }
}

// Returns none for a label that isn't UTF-8.
pub inline fn Numbering.number(
  edit self,
  scanner: Size,
  scanned: u32,
  new: [List<u8>],
  all: ProofOnly<Labeling>,
) -> u32? {
  proved require @is_reading(scanner, all, new)
  claim @is_reading(scanner, all, new) and scanned < all.size
  claim (result is not none) == is_utf8(all[scanned])
  claim if result is some(number) {
    @labels == with_label(old @labels, all[scanned]) and @labels.find(all[scanned]) == number
  }

  if @by_scanner[scanner].get(scanned) is some(number) { return number }
  if scanned != @by_scanner[scanner].size { panic("a scanner numbers its labels as it meets them") }
  @learn(scanner, new[scanned - @first_new])
}

fn Numbering.learn(edit self, scanner: Size, label: [u8]) -> u32? {
  text = try label.utf8()
  number = @numbers.get(label) else u32(@texts.size)
  if number == @texts.size {
    @numbers[label] = number
    @texts.push(text)
    @labels = proof_only(@labels + [label])
  }

  @by_scanner[scanner].push(number)
  number
}
