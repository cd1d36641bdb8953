// An engine for tests. Its state is one number, which is also its snapshot and its fingerprint.
#pragma once

#include <cstring>
#include <map>

#include "check.hpp"
#include "rollback.hpp"
#include "spy.hpp"

namespace counter {

// With rollback::Game as its base, it offers no fingerprints.
template <class Base = rollback::FingerprintedGame>
struct Engine : Base {
  std::uint32_t count = 0;
  std::map<std::int64_t, int> slips;  // What it adds by mistake whenever it steps these frames.

  void save(std::vector<std::uint8_t> &snapshot) noexcept override {
    snapshot.resize(sizeof count);
    std::memcpy(snapshot.data(), &count, sizeof count);
  }

  void restore(std::span<const std::uint8_t> snapshot) noexcept override {
    std::memcpy(&count, snapshot.data(), sizeof count);
  }

  void step(std::int64_t frame, rollback::Inputs inputs, bool) noexcept override {
    count += inputs.one + inputs.two;
    if (slips.contains(frame)) count += slips.at(frame);
  }

  rollback::Fingerprint fingerprint() noexcept { return count; }
};

inline void play_until(rollback::Session &session, std::int64_t frame, rollback::Buttons buttons) {
  while (session.frame() < frame) {
    CHECK(session.advance(buttons) != rollback::Progress::too_far_ahead);
  }
}

template <class Second = Engine<>>
struct Pair {
  int max_rollback = 30;
  Spy<Engine<>> one_game = {};
  Spy<Second> two_game = {};
  rollback::Session one{{7, rollback::Player::one, max_rollback}, one_game};
  rollback::Session two{{7, rollback::Player::two, max_rollback}, two_game};

  // Both make a packet, each accepts the other's, and both settle.
  void swap() {
    const auto from_one = one.packet(), from_two = two.packet();
    CHECK(!one.receive(from_two) && !two.receive(from_one));
    one.settle();
    two.settle();
  }

  // Player one holds 1, and player two holds 2.
  void play(std::int64_t until) {
    play_until(one, until, 1);
    play_until(two, until, 2);
  }

  // There's a swap after each frame, and then one more.
  void play_with_swaps(std::int64_t until) {
    while (one.frame() < until) {
      play(one.frame() + 1);
      swap();
    }

    swap();
  }
};

}  // namespace counter
