// What the two sides send each other. A packet carries every input that hasn't been acknowledged,
// so any one that arrives makes up for all those lost before it, and none has to be sent again.

import bytes { Bytes }
import ./input_log { Buttons }
import ./timeline { MaxRollback, Player }

pub data Packet {
  match_id: u64,
  sender: Player,
  // The sender's own limit, so that easing doesn't push it past that.
  max_rollback: MaxRollback,
  // How many of the receiver's inputs the sender has.
  received: Size,
  // The sender's inputs, from frame `first` to the last that it has played.
  first: Size,
  inputs: List<Buttons>,
}

pub Packet is Bytes

pub fn Packet.encode(self) -> List<u8> {
  claim bytes.spells(result, self)

  bytes.encode(self)
}

pub fn decode(datagram: [u8]) -> Packet? { bytes.try_decode<Packet>(datagram) }

// How many frames the sender had played.
pub fn Packet.frame(self) -> Int { @first + @inputs.size }

// How many frames the sender was ahead of the inputs that it had.
pub fn Packet.lead(self) -> Int { @frame() - @received }
