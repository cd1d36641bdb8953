// A packet that's damaged on the way is no worse than a lost one.

import bytes
import crc
import /input_log { Buttons }
import /rollback { Session }
import ./backlog { longest_backlog }
import ./sides { opening }

fn expect_each_flip_refused(edit session: Session, datagram: [u8]) {
  for bit in 0..datagram.size * 8 {
    var damaged = copy datagram
    damaged[bit / 8] ^= u8(1) << (bit % 8)
    expect session.receive(damaged) fails :malformed
  }
}

test "a packet with any one bit flipped is refused, and the true one is still accepted" {
  var (ann, bo) = opening()
  datagram = bo.session.packet()
  expect_each_flip_refused(edit ann.session, datagram)
  expect ann.settle() == 0 and ann.session.confirmed_frames() == 0

  ann.session.receive(datagram)
  expect ann.settle() == 4 and ann.session.confirmed_frames() == 4
}

test "so it is with the longest backlog that each input delay allows" {
  var (ann, bo) = longest_backlog(input_delay: each(0, 10), offers_fingerprints: each(false, true))
  datagram = ann.session.packet()
  expect_each_flip_refused(edit bo.session, datagram)
  expect bo.session.receive(datagram) succeeds
}

test "part of a packet is refused even with a right checksum" {
  var (ann, bo) = opening()
  whole = bytes.encode(bo.session.outgoing())
  size = each(0..=whole.size)
  datagram = whole[..size] + crc.crc32(0, whole[..size]).le_bytes()
  if size < whole.size {
    expect ann.session.receive(datagram) fails :malformed
  } else {
    expect ann.session.receive(datagram) succeeds
  }
}

// The numbers are places in a packet, which wrap around.
type Damage = change(u16, u8) | insert(u16, u8) | remove(u16) | cut(u16) | swap(u16, u16)

fn Damage.apply(self, edit datagram: List<u8>) {
  size = datagram.size
  if size == 0 { return }
  match self {
    :change(at, byte) => datagram[at % size] = byte
    :insert(at, byte) => datagram.insert(at % (size + 1), byte)
    :remove(at) => _ = datagram.remove(at % size)
    :cut(at) => datagram.truncate(at % size)
    :swap(at, other) => datagram.swap(at % size, other % size)
  }
}

test "any damage to a packet is no worse than losing it" (
  presses: List<Buttons>,
  damages: List<Damage>,
) {
  var (ann, bo) = opening()
  bo.hear(ann)
  for buttons in presses { _ = bo.advance(buttons) }

  sent = bo.session.packet()
  var arrived = copy sent
  for damage in damages {
    damage.apply(edit arrived)
    if arrived != sent { expect ann.session.receive(arrived) fails :malformed }
  }

  ann.hear(bo)
  while ann.session.frame() < bo.session.frame() { _ = ann.advance(0) }
  _ = ann.settle()
  expect ann.engine.played.map(inputs => inputs.1) == bo.pressed
}
