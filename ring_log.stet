// A log of 32-bit numbers, in a fixed amount of memory. It remembers the latest `capacity`.

pub type RingLog<capacity> {
  // The number of entries that have been added.
  pub readonly size: Size = 0,
  ring: [u32; capacity] = [0; capacity],
  // Every entry since the first, including those that the ring has forgotten.
  pub readonly all: ProofOnly<List<u32>> = proof_only([]),
}
  claim @all.size == @size
  claim every index in max(@size - capacity, 0)..@size { @ring[index % capacity] == @all[index] }

pub fn RingLog.new() -> RingLog<capacity> {
  claim result.size == 0

  RingLog {}
}

// Adds the next entry.
pub fn RingLog.push(edit self, entry: u32) {
  claim @all == old @all + [entry]

  @ring[@size % capacity] = entry
  @size += 1
  @all = proof_only(@all + [entry])
}

// Returns an entry that's still remembered.
pub fn RingLog.at(self, index: Size) -> u32 {
  require @size - capacity <= index < @size
  claim result == @all[index]

  @ring[index % capacity]
}

// Returns the entries from index `first` on.
pub fn RingLog.since(self, first: Size) -> List<u32> {
  require @size - capacity <= first <= @size
  claim result == @all[first..]

  List.filled_by(@size - first, offset => @at(first + offset))
}

// Adds those of `entries` that are new. They begin at index `first`, and may overlap the log.
pub fn RingLog.merge(edit self, first: Size, entries: [u32]) {
  require first <= @size
  spec known = min(old @size - first, entries.size)
  claim @all == old @all + entries[known..]

  for entry in entries[min(@size - first, entries.size)..] { @push(entry) }
}
