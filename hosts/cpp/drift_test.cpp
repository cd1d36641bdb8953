// Tests that two sessions tell when their games differ, and only then.
#include "check.hpp"
#include "counter.hpp"

using namespace rollback;
using counter::Pair, counter::play_until;

namespace {

void a_checkpoint_is_confirmed_then_agreed_then_known_to_be_delivered() {
  Pair pair;
  pair.play(10);
  CHECK(pair.one_game.times_asked == 1 && pair.one_game.last_given == 10);
  CHECK(pair.two_game.times_asked == 1 && pair.two_game.last_given == 20);

  for (int swaps = 1; swaps <= 3; swaps++) {
    pair.swap();
    for (const auto *game : {&pair.one_game, &pair.two_game}) {
      CHECK(game->times_asked == 2 && game->last_given == 30);
    }

    for (const Session *session : {&pair.one, &pair.two}) {
      CHECK(session->confirmed_frames() == 10);
      CHECK(session->agreed_frames() == (swaps >= 2 ? 10 : 0));
      CHECK(session->delivered_checkpoint() == (swaps >= 3 ? 10 : 0));
      CHECK(!session->drift() && !session->peer_lacks_fingerprints());
    }
  }
}

// The slips are player two's, and the drift is as player one is to report it.
void check_100_frames(std::map<std::int64_t, int> slips, int agreed, std::optional<Drift> drift) {
  Pair pair;
  pair.two_game.slips = slips;
  pair.play_with_swaps(100);
  CHECK(pair.one.confirmed_frames() == 100 && pair.two.confirmed_frames() == 100);
  CHECK(pair.one.agreed_frames() == agreed && pair.two.agreed_frames() == agreed);
  CHECK(pair.one.drift() == drift);
  if (drift) std::swap(drift->here, drift->there);
  CHECK(pair.two.drift() == drift);
}

void a_slip_is_reported_at_the_next_checkpoint() {
  check_100_frames({}, 100, std::nullopt);
  check_100_frames({{19, 1}}, 10, Drift{20, 60, 61});
  check_100_frames({{20, 1}}, 20, Drift{30, 90, 91});
  check_100_frames({{0, 1}}, 0, Drift{10, 30, 31});
}

void a_difference_that_heals_is_only_seen_if_it_spans_a_checkpoint() {
  check_100_frames({{12, 1}, {25, -1}}, 10, Drift{20, 60, 61});
  check_100_frames({{12, 1}, {15, -1}}, 100, std::nullopt);
}

void one_packet_brings_the_longest_backlog() {
  Pair<> pair = {.max_rollback = 120};
  pair.two_game.slips[239] = 1;
  play_until(pair.one, 120, 0xffff'ffff);
  play_until(pair.two, 120, 0);
  CHECK(!pair.two.receive(pair.one.packet()));
  play_until(pair.two, 240, 0);
  CHECK(!pair.one.receive(pair.two.packet()));
  play_until(pair.one, 360, 0xffff'ffff);
  CHECK(pair.one.agreed_frames() == 120 && !pair.one.drift());

  const auto packet = pair.one.packet();
  CHECK(packet.size() <= 1200 && !pair.two.receive(packet));
  pair.two.settle();
  CHECK(pair.two.agreed_frames() == 230);
  CHECK(pair.two.drift() == (Drift{240, 0xffff'ff11, 0xffff'ff10}));

  CHECK(!pair.one.receive(pair.two.packet()));
  pair.one.settle();
  CHECK(pair.one.agreed_frames() == 230);
  CHECK(pair.one.drift() == (Drift{240, 0xffff'ff10, 0xffff'ff11}));
}

void one_swap_shows_that_the_other_game_offers_none() {
  Pair<counter::Engine<Game>> pair;
  pair.play(1);
  CHECK(!pair.one.peer_lacks_fingerprints());
  pair.swap();
  CHECK(pair.one.peer_lacks_fingerprints() && !pair.two.peer_lacks_fingerprints());

  // Having a method of that name isn't an offer.
  pair.play_with_swaps(100);
  CHECK(pair.one_game.times_asked == 10 && pair.two_game.times_asked == 0);
}

}  // namespace

int main() {
  a_checkpoint_is_confirmed_then_agreed_then_known_to_be_delivered();
  a_slip_is_reported_at_the_next_checkpoint();
  a_difference_that_heals_is_only_seen_if_it_spans_a_checkpoint();
  one_packet_brings_the_longest_backlog();
  one_swap_shows_that_the_other_game_offers_none();
  std::puts("drift_test: passed");
}
