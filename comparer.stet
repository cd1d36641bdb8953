// Trades final fingerprints with the other side, and compares them. They travel as inputs do: each
// packet carries all that haven't been acknowledged. The counts here are of checkpoints.

import ./fingerprint_log { Fingerprint, FingerprintLog, capacity, checkpoint_spacing }

// What a packet says of fingerprints.
pub data Batch {
  // How many of the receiver's fingerprints the sender has.
  received: Size,
  // The sender's final fingerprints, from number `first` to the last that it has.
  first: Size,
  fingerprints: List<Fingerprint>,
}

// How many final fingerprints the sender had.
pub fn Batch.end(self) -> Int { @first + @fingerprints.size }

// The first checkpoint at which the two games differ.
pub data Drift {
  // How many frames had been played.
  checkpoint: Size,
  // This side's fingerprint.
  here: Fingerprint,
  // The other side's.
  there: Fingerprint,
}

pub type Comparer {
  pub readonly remote: FingerprintLog = FingerprintLog.new(),
  // How many local fingerprints the other side is known to have.
  pub readonly delivered: Size = 0,
  // How many matched before any differed.
  pub readonly agreed: Size = 0,
  pub readonly drift: Drift? = none,
}
  claim @agreed <= @remote.size

pub fn Comparer.new() -> Comparer { Comparer {} }

pub fn Comparer.outgoing(self, local: FingerprintLog) -> Batch {
  require local.size - capacity <= @delivered <= local.size

  Batch { received: @remote.size, first: @delivered, fingerprints: local.since(@delivered) }
}

// Takes in a batch, which may be late or repeated.
pub fn Comparer.learn(edit self, batch: Batch) {
  require batch.first <= @remote.size

  @remote.merge(batch.first, batch.fingerprints)
  @delivered = max(@delivered, batch.received)
}

// Whether the two sides' fingerprints match as far as `agreed`, and any drift is the next pair,
// which differ.
pub spec fn Comparer.is_right_about(self, local: [Fingerprint]) -> Bool {
  both = min(local.size, @remote.all.size)
  if @agreed > both or local[..@agreed] != @remote.all[..@agreed] { return false }
  drift = @drift else return true
  @agreed < both
    and drift.checkpoint == (@agreed + 1) * 10
    and drift.here == local[@agreed]
    and drift.there == @remote.all[@agreed]
    and drift.here != drift.there
}

// Whether there's nothing left to compare with this many local fingerprints.
pub fn Comparer.is_up_to_date(self, local_count: Size) -> Bool {
  @drift is not none or @agreed == min(local_count, @remote.size)
}

// Compares the checkpoints that both logs have, as far as the first that differs. Either log may be
// the longer, since an input delay lets the other side confirm frames that this one hasn't played.
pub fn Comparer.compare(edit self, local: FingerprintLog) {
  require local.size <= Size.largest() / checkpoint_spacing
  require @is_up_to_date(local.size) or max(local.size, @remote.size) - capacity <= @agreed
  proved require @is_right_about(local.all)
  claim @is_right_about(local.all) and @is_up_to_date(local.size)
  claim @agreed >= old @agreed
  claim if old @drift is not none { identical(self, old self) }

  while @drift is none and @agreed < min(local.size, @remote.size) {
    invariant @is_right_about(local.all)

    here = local.at(@agreed)
    there = @remote.at(@agreed)
    if here == there {
      @agreed += 1
    } else {
      @drift = Drift { checkpoint: (@agreed + 1) * checkpoint_spacing, here, there }
    }
  }
}
