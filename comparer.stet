// Trades final fingerprints with the other side. They travel as inputs do: each packet carries all
// that haven't been acknowledged. Everything here counts checkpoints, and not frames.

import ./fingerprint_log { Fingerprint, FingerprintLog }

// What a packet says of fingerprints.
pub data Batch {
  // How many of the receiver's fingerprints the sender has.
  received: Size,
  // The sender's final fingerprints, from number `first` to the last that it has.
  first: Size,
  fingerprints: List<Fingerprint>,
}

// How many final fingerprints the sender had.
pub fn Batch.end(self) -> Int { @first + @fingerprints.size }

pub type Comparer {
  pub readonly remote: FingerprintLog = FingerprintLog.new(),
  // How many local fingerprints the other side is known to have.
  pub readonly delivered: Size = 0,
}

pub fn Comparer.new() -> Comparer { Comparer {} }

pub fn Comparer.outgoing(self, local: FingerprintLog) -> Batch {
  Batch { received: @remote.size, first: @delivered, fingerprints: local.since(@delivered) }
}

// Takes in a batch, which may be late or repeated.
pub fn Comparer.learn(edit self, batch: Batch) {
  require batch.first <= @remote.size

  @remote.merge(batch.first, batch.fingerprints)
  @delivered = max(@delivered, batch.received)
}
