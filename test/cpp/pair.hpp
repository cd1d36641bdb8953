// The two sides of a match, with no link between them. A test hands their packets over itself.
#pragma once

#include "check.hpp"
#include "counter.hpp"
#include "rollback.hpp"
#include "spy.hpp"

inline void play_until(rollback::Session &session, std::int64_t frame, rollback::Buttons buttons) {
  while (session.frame() < frame) {
    CHECK(session.advance(buttons) != rollback::Progress::too_far_ahead);
  }
}

template <class First = Counter, class Second = First>
struct Pair {
  int max_rollback = 8;
  int input_delays[2] = {};
  Spy<First> one_game = {};
  Spy<Second> two_game = {};
  rollback::Session one{{7, rollback::Player::one, max_rollback, input_delays[0]}, one_game};
  rollback::Session two{{7, rollback::Player::two, max_rollback, input_delays[1]}, two_game};

  // Each plays one frame, without waiting.
  void advance(rollback::Buttons for_one, rollback::Buttons for_two) {
    CHECK(one.advance(for_one) == rollback::Progress::advanced);
    CHECK(two.advance(for_two) == rollback::Progress::advanced);
  }

  // Player one holds 1, and player two holds 2.
  void play(std::int64_t until) {
    play_until(one, until, 1);
    play_until(two, until, 2);
  }

  // Player one accepts a packet, and then player two accepts the answer. Neither settles.
  void hear_in_turn() { CHECK(!one.receive(two.packet()) && !two.receive(one.packet())); }

  // Both make a packet, each accepts the other's, and both settle.
  void swap() {
    const auto from_one = one.packet(), from_two = two.packet();
    CHECK(!one.receive(from_two) && !two.receive(from_one));
    one.settle();
    two.settle();
  }

  // There's a swap after each frame, and then one more.
  void play_with_swaps(std::int64_t until) {
    while (one.frame() < until) {
      play(one.frame() + 1);
      swap();
    }

    swap();
  }
};
