// A list of labels, four to a byte. A chart's labels are most of the memory that a run needs.
import ./verdict { Label }

type Slot = Int where 0 <= it < 4

// `size` labels. The first is in the low two bits of the first byte.
pub type Labels { bytes: List<u8>, pub readonly size: Size }
  claim @bytes.size == (@size + 3) / 4

table code(label: Label) -> u8 {
  :unclear  => 0
  :stable   => 1
  :unstable => 2
}

fn read_slot(byte: u8, slot: Slot) -> Label {
  match (byte >> (2 * slot)) & 3 {
    1 => :stable
    2 => :unstable
    else => :unclear
  }
}

fn write_slot(byte: u8, slot: Slot, label: Label) -> u8 {
  claim every other in 0..4 {
    read_slot(result, other) == if other == slot { label } else { read_slot(byte, other) }
  }

  (byte & ~(u8(3) << (2 * slot))) | (code(label) << (2 * slot))
}

// Every label starts as :unclear.
pub fn Labels.new(size: Size) -> Labels {
  Labels { bytes: List.filled((size + 3) / 4, u8(0)), size }
}

pub fn Labels.of(list: [Label]) -> Labels {
  claim result.size == list.size
  claim every at in 0..list.size { result.get(at) == list[at] }

  var labels = Labels(list.size)
  for at, label in list { labels.set(at, label) }

  labels
}

pub fn Labels.get(self, at: Int) -> Label {
  require 0 <= at < @size

  read_slot(@bytes[at / 4], at % 4)
}

pub fn Labels.set(edit self, at: Int, label: Label) {
  require 0 <= at < @size

  claim @size == old @size
  claim every other in 0..@size {
    @get(other) == if other == at { label } else { (old self).get(other) }
  }

  @bytes[at / 4] = write_slot(@bytes[at / 4], at % 4, label)
}

pub simd fn Labels.count(self, label: Label) -> Int {
  wanted = code(label)
  var total = 0
  for byte in @bytes {
    for slot in 0..4 { total += Int((byte >> (2 * slot)) & 3 == wanted) }
  }

  // The last byte's spare slots are never set.
  if label == :unclear { total - (4 * @bytes.size - @size) } else { total }
}
