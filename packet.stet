// What the two sides send each other. A packet carries every input that hasn't been acknowledged,
// so any one that arrives makes up for all those lost before it, and none has to be sent again.
//
// A datagram is a packet's bytes and then their CRC-32, so that a damaged one is as good as lost.

import bytes { Bytes }
import crc
import ./comparer { Batch }
import ./fingerprint_log { Fingerprint, checkpoints_in }
import ./input_log { Buttons }
import ./timeline { InputDelay, MaxRollback, Player }

// Drawn at random for each session, to tell one run of a player's game from another.
pub type SessionId = u32

pub data Packet {
  match_id: u64,
  sender: Player,
  sender_id: SessionId,
  // The session that the sender was tied to, if it had accepted a packet by then.
  receiver_id: SessionId?,
  // The sender's own limit, so that easing doesn't push it past that.
  max_rollback: MaxRollback,
  // The sender's own delay, which tells how far it had played.
  input_delay: InputDelay,
  // How many of the receiver's inputs the sender has.
  received: Size,
  // The sender's inputs, from frame `first` to the last that it has been given.
  first: Size,
  inputs: List<Buttons>,
  // This is none if the sender's engine offers no fingerprints. It's empty if the receiver's is
  // known to offer none.
  batch: Batch?,
}

pub Packet is Bytes

// The longest backlog leaves little of a datagram for the rest. So a packet is written without its
// fields' names, and with only `first` in full. The other counts are near it, so they're written as
// offsets, from that frame or from its checkpoint.
type Offset = Int where -Size.largest() <= it <= Size.largest()
type Header = (u64, Player, SessionId, SessionId?, MaxRollback, InputDelay)
type ShortBatch = (Offset, Offset, List<Fingerprint>)
type ShortPacket = (Header, Offset, Size, List<Buttons>, ShortBatch?)

pub Packet is StandIn {
  is_lossless = true

  fn stand_in(self) -> ShortPacket {
    header = (@match_id, @sender, @sender_id, @receiver_id, @max_rollback, @input_delay)
    (header, @received - @first, @first, @inputs, shorten(@batch, checkpoints_in(@first)))
  }

  fn from_stand_in(take short: ShortPacket) -> Packet? {
    (header, received, first, inputs, batch) = take short
    (match_id, sender, sender_id, receiver_id, max_rollback, input_delay) = header
    Packet {
      match_id,
      sender,
      sender_id,
      receiver_id,
      max_rollback,
      input_delay,
      received: try Size.of(first + received),
      first,
      inputs,
      batch: if take batch is some(offsets) {
        try lengthen(offsets, checkpoints_in(first))
      } else {
        none
      },
    }
  }
}

fn shorten(batch: Batch?, base: Size) -> ShortBatch? {
  whole = try batch
  (whole.received - base, whole.first - base, whole.fingerprints)
}

fn lengthen(take short: ShortBatch, base: Size) -> Batch? {
  (received, first, fingerprints) = take short
  Batch { received: try Size.of(base + received), first: try Size.of(base + first), fingerprints }
}

const checksum_size = 4

// Whether a datagram ends with the checksum of all its other bytes.
spec fn is_intact(datagram: [u8]) -> Bool {
  end = datagram.size - checksum_size
  end >= 0 and datagram.le32(end) == crc.crc32_of(0, datagram[..end])
}

// A change to any one byte shows, whether it's in the packet or in the checksum.
pub proof fn a_changed_byte_shows(datagram: [u8], at: Size, byte: u8) {
  require is_intact(datagram), at < datagram.size, byte != datagram[at]
  claim not is_intact(datagram.with_item_at(at, byte))

  // A change before `end` alters the CRC, and any other alters what the CRC is compared with.
  end = datagram.size - checksum_size
  if at < end { crc.crc32_shows_change(0, datagram[..end], at, byte) }
}

// Whether a datagram is this packet, undamaged.
pub spec fn spells(datagram: [u8], sent: Packet) -> Bool {
  is_intact(datagram) and bytes.spells(datagram[..datagram.size - checksum_size], sent)
}

pub fn Packet.encode(self) -> List<u8> {
  claim spells(result, self)

  var datagram = bytes.encode(self)
  datagram.put_le32(crc.crc32(0, datagram))
  datagram
}

pub fn decode(datagram: [u8]) -> Packet? {
  claim if is_intact(datagram) {
    result == bytes.try_decode<Packet>(datagram[..datagram.size - checksum_size])
  } else {
    result is none
  }

  end = datagram.size - checksum_size
  checksum = try datagram.le32(end)
  if checksum != crc.crc32(0, datagram[..end]) { return none }
  bytes.try_decode<Packet>(datagram[..end])
}

// How many inputs of its own the sender had.
pub fn Packet.end(self) -> Int { @first + @inputs.size }

// How many frames the sender had played.
pub fn Packet.frame(self) -> Int { @end() - @input_delay }

// How many frames the sender was ahead of the inputs that it had.
pub fn Packet.lead(self) -> Int { @frame() - @received }
