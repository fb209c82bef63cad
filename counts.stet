// Counts the fields that each limited step has matched, for one decoder.
//
// A step only applies in one open container at a time, so it needs just one count. That's marked
// with its container, so opening another costs the same however many counts it has to start afresh.

// A container is known by the offset where its contents start.
data Count { container: Int, matched: Int }

pub type Counts { by_limit: List<Count> }

pub fn Counts.new(limits: Size) -> Counts {
  Counts { by_limit: List.filled(limits, Count { container: 0, matched: 0 }) }
}

pub fn Counts.size(self) -> Size { @by_limit.size }

pub fn Counts.get(self, index: Size, container: Int) -> Int {
  proved require index < @size()

  count = @by_limit[index]
  if count.container == container { count.matched } else { 0 }
}

pub fn Counts.set(edit self, index: Size, container: Int, matched: Int) {
  proved require index < @size()

  @by_limit[index] = Count { container, matched }
}
