// How fingerprints travel. comparer.tests has the verdicts that they lead to.

import /comparer { Batch }
import /packet { Packet }
import ./recorder { fingerprint_of }
import ./sides { Side, side, swap_packets }

// Each side has played 25 frames, and no packet has been delivered.
fn past_two_checkpoints(ann_offers: Bool = true, bo_offers: Bool = true) -> (Side, Side) {
  var ann = side(:one, 30, ann_offers), bo = side(:two, 30, bo_offers)
  ann.play_until(25, 1)
  bo.play_until(25, 2)
  (ann, bo)
}

test "a fingerprint is sent from when it's final until it's acknowledged" {
  var (ann, bo) = past_two_checkpoints()
  expect ann.session.outgoing().batch == Batch { received: 0, first: 0, fingerprints: [] }

  fingerprints = [10, 20].map(frames => fingerprint_of(List.filled(frames, (u32(1), u32(2)))))
  for received in [0, 2] {
    swap_packets(edit ann, edit bo)
    expect ann.session.outgoing().batch == Batch { received, first: 0, fingerprints }
    expect ann.session.delivered_checkpoint() == 0
  }

  swap_packets(edit ann, edit bo)
  expect ann.session.outgoing().batch == Batch { received: 2, first: 2, fingerprints: [] }
  expect ann.session.delivered_checkpoint() == 20
}

test "one packet tells whether the other engine offers fingerprints, and none go unless both do" {
  ann_offers = each(true, false)
  bo_offers = each(true, false)
  var (ann, bo) = past_two_checkpoints(ann_offers, bo_offers)
  expect not ann.session.peer_lacks_fingerprints()
  swap_packets(edit ann, edit bo)
  expect ann.session.peer_lacks_fingerprints() != bo_offers

  sent = ann.session.outgoing().batch?.fingerprints.size else 0
  expect sent == if ann_offers and bo_offers { 2 } else { 0 }
  for _ in 0..2 { swap_packets(edit ann, edit bo) }
  expect ann.session.delivered_checkpoint() == sent * 10
}

test "a batch that the other session can't have sent is refused" {
  var (ann, bo) = past_two_checkpoints()
  swap_packets(edit ann, edit bo)
  batch: Batch? = each(
    none,
    Batch { received: 3, first: 0, fingerprints: [5, 6] },
    Batch { received: 0, first: 1, fingerprints: [6] },
    Batch { received: 0, first: 0, fingerprints: [5, 6, 7] },
  )

  expect ann.session.receive(Packet { ..bo.session.outgoing(), batch }.encode()) fails :impossible
  expect ann.hear(bo) succeeds
}
