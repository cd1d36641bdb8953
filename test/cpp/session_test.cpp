// Tests what only the C++ side can show: how bytes, callbacks and errors cross the boundary.
#include <climits>
#include <deque>
#include <functional>
#include <random>
#include <thread>
#include <utility>

#include "check.hpp"
#include "fiber.hpp"
#include "fork.hpp"
#include "pair.hpp"
#include "rollback.hpp"
#include "spy.hpp"
#include "thrown.hpp"

using namespace rollback;
using Bytes = std::vector<std::uint8_t>;

namespace {

// A game whose state is every input that it has played. So its first snapshot is empty.
struct Tape : FingerprintedGame {
  Bytes played;

  void save(Bytes &snapshot) noexcept override { snapshot = played; }

  void restore(std::span<const std::uint8_t> snapshot) noexcept override {
    played.assign(snapshot.begin(), snapshot.end());
  }

  void step(std::int64_t frame, Inputs inputs, bool) noexcept override {
    CHECK(frame * 2 == std::ssize(played));
    played.push_back(inputs.one);
    played.push_back(inputs.two);
  }

  Fingerprint fingerprint() noexcept override { return played.size(); }
};

void each_snapshot_comes_back_as_it_was_saved() {
  Pair<Tape> pair;
  for (Buttons two : {0, 0, 5, 6}) pair.advance(1, two);
  pair.hear_in_turn();
  CHECK(pair.one.settle() == 2 && pair.two.settle() == 4);
  CHECK(pair.one_game.played == (Bytes{1, 0, 1, 0, 1, 5, 1, 6}));
  CHECK(pair.two_game.played == pair.one_game.played);
  CHECK(pair.one.frame() == 4 && pair.one.confirmed_frames() == 4);
  CHECK(pair.one.delivered_frames() == 0 && pair.two.delivered_frames() == 4);
}

void a_game_is_asked_for_a_fingerprint_at_each_checkpoint() {
  Pair<Tape> pair;
  std::vector<std::size_t> asked_at;
  pair.one_game.on(Call::fingerprint, [&] { asked_at.push_back(pair.one_game.played.size() / 2); });
  for (int frame = 0; frame < 25; frame++) {
    pair.advance(1, frame < 19 ? 0 : 5);
    pair.hear_in_turn();
  }
  CHECK(asked_at == (std::vector<std::size_t>{10, 20, 20}));
}

void buttons_count_after_the_input_delay() {
  Pair<Tape> pair = {.input_delays = {2, 0}};
  for (Buttons buttons = 1; buttons <= 5; buttons++) {
    pair.advance(buttons, buttons * 10);
    CHECK(!pair.two.receive(pair.one.packet()) && !pair.one.receive(pair.two.packet()));
    pair.one.settle();
    pair.two.settle();
  }

  CHECK(pair.one_game.played == (Bytes{0, 10, 0, 20, 1, 30, 2, 40, 3, 50}));
  CHECK(pair.two_game.played == pair.one_game.played);
  CHECK(pair.one_game.restores == 5 && pair.two_game.restores == 0);
  CHECK(pair.one.frame() == 5 && pair.one.delivered_frames() == 7);
}

void a_silent_peer_means_waiting() {
  Pair<Tape> pair;
  for (int frame = 0; frame < 8; frame++) pair.advance(1, 2);
  CHECK(pair.one.advance(1) == Progress::too_far_ahead && pair.one.frame() == 8);
}

// Makes a packet in a copy of this process, so that this one's sessions are left as they were.
Bytes packet_from_a_fork(const std::function<Bytes()> &make) {
  const Ending ending = run_in_a_fork([&] {
    for (const std::uint8_t byte : make()) std::fputc(byte, stderr);
  });
  CHECK(ending.status == 0);
  return {ending.written.begin(), ending.written.end()};
}

void strays_are_refused() {
  Pair<Tape> pair, restarted;
  Session rematch({.match_id = 8, .player = Player::two}, pair.two_game);
  pair.advance(1, 2);
  pair.hear_in_turn();
  CHECK(pair.one.receive({}) == BadPacket::malformed);
  CHECK(pair.one.receive(Bytes{1, 2, 3}) == BadPacket::malformed);
  CHECK(pair.one.receive(rematch.packet()) == BadPacket::wrong_match);
  CHECK(pair.one.receive(pair.one.packet()) == BadPacket::wrong_player);
  CHECK(restarted.one.receive(pair.two.packet()) == BadPacket::restarted);
  CHECK(pair.one.receive(restarted.two.packet()) == BadPacket::restarted);

  const Bytes from_the_future = packet_from_a_fork([&] {
    pair.advance(1, 2);
    pair.hear_in_turn();
    return pair.two.packet();
  });
  CHECK(pair.one.receive(from_the_future) == BadPacket::impossible);
}

// A launcher may fork each run of the game, after it has made sessions of its own.
void a_restart_in_another_process_is_noticed() {
  Pair<Tape> pair;
  const auto new_run = [] { return Pair<Tape>().two.packet(); };
  CHECK(!pair.one.receive(packet_from_a_fork(new_run)));
  CHECK(pair.one.receive(packet_from_a_fork(new_run)) == BadPacket::restarted);
  CHECK(pair.one.receive(new_run()) == BadPacket::restarted);
}

void every_bit_of_a_match_id_counts() {
  Tape game;
  for (const std::uint64_t id : {std::uint64_t{0}, std::uint64_t{7}, UINT64_MAX}) {
    Session one({.match_id = id, .player = Player::one}, game);
    const Session two({.match_id = id, .player = Player::two}, game);
    CHECK(!one.receive(two.packet()));
    for (int bit = 0; bit < 64; bit++) {
      const Session stranger({.match_id = id ^ (1ull << bit), .player = Player::two}, game);
      CHECK(one.receive(stranger.packet()) == BadPacket::wrong_match);
    }
  }
}

// The library's own types are narrower than an int, and it aborts on a value that isn't of them.
void a_config_is_accepted_exactly_when_it_is_valid() {
  std::vector<int> numbers = {INT_MIN, 1 << 16, INT_MAX};
  for (int number = -260; number <= 260; number++) numbers.push_back(number);

  for (const int number : numbers) {
    CHECK(thrown_by_making<Session>(Config{1, Player::one, number}, Tape()) ==
          (1 <= number && number <= 120 ? "" : "rollback: max_rollback has to be from 1 to 120"));
    CHECK(thrown_by_making<Session>(Config{1, static_cast<Player>(number)}, Tape()) ==
          (number == 0 || number == 1 ? "" : "rollback: player has to be Player::one or Player::two"));
    for (const Config config : {Config{1, Player::one, 8, number}, Config{1, Player::two, 1, number}}) {
      CHECK(thrown_by_making<Session>(config, Tape()) ==
            (0 <= number && number <= 10 ? "" : "rollback: input_delay has to be from 0 to 10"));
    }
  }
}

void a_game_may_drive_another_session() {
  Pair<Tape> outer, inner;
  for (int frame = 0; frame < 3; frame++) outer.advance(1, 2);
  outer.hear_in_turn();
  outer.one_game.on(Call::step, [&] { inner.advance(8, 9); });
  CHECK(outer.one.settle() == 3);
  CHECK(outer.one_game.played == (Bytes{1, 2, 1, 2, 1, 2}));
  CHECK(inner.one_game.played == (Bytes{8, 0, 8, 0, 8, 0}));
}

void a_game_that_calls_its_own_session_aborts() {
  const auto call_in_a_step = [](void (*call)(Session &own)) {
    return run_in_a_fork([&] {
      Pair<Tape> pair;
      bool is_called = false;
      pair.one_game.on(Call::step, [&] {
        if (std::exchange(is_called, true)) return;  // Or a nested `advance` would never end.
        call(pair.one);
        std::exit(0);
      });
      pair.advance(1, 2);
    });
  };

  void (*const calls[])(Session &) = {
      [](Session &own) { own.receive({}); },
      [](Session &own) { (void)own.advance(0); },
      [](Session &own) { own.settle(); },
      [](Session &own) { (void)own.packet(); },
      [](Session &own) { (void)own.frame(); },
      [](Session &own) { (void)own.confirmed_frames(); },
      [](Session &own) { (void)own.delivered_frames(); },
      [](Session &own) { (void)own.agreed_frames(); },
      [](Session &own) { (void)own.drift(); },
      [](Session &own) { (void)own.delivered_checkpoint(); },
      [](Session &own) { (void)own.peer_lacks_fingerprints(); },
  };
  CHECK(call_in_a_step([](Session &) {}).is_clean());
  for (const auto call : calls) {
    CHECK(call_in_a_step(call).is_abort("rollback: a Game called the Session that was calling it\n"));
  }
}

void a_game_that_calls_its_own_rehearsal_aborts() {
  const auto rehearse_in_a_step = [](bool calls_back) {
    return run_in_a_fork([&] {
      Spy<Tape> game;
      Rehearsal rehearsal(3, game);
      game.on(Call::fingerprint, [&] {
        if (std::exchange(calls_back, false)) (void)rehearsal.advance({1, 2});
      });

      Pair<Tape> pair;
      pair.one_game.on(Call::step, [&] { CHECK(!rehearsal.advance({1, 2})); });
      pair.advance(1, 2);
    });
  };
  CHECK(rehearse_in_a_step(false).is_clean());
  CHECK(rehearse_in_a_step(true).is_abort("the Rehearsal that was calling it"));
}

void matches_on_different_threads_keep_apart() {
  std::vector<std::jthread> threads;
  for (std::uint8_t id = 1; id <= 4; id++) {
    threads.emplace_back([id] {
      Pair<Tape> pair;
      Bytes expected;
      for (int frame = 0; frame < 3000; frame++) {
        const std::uint8_t two = frame % 3;
        pair.advance(id, two);
        pair.hear_in_turn();
        expected.insert(expected.end(), {id, two});
      }

      pair.one.settle();
      pair.two.settle();
      CHECK(pair.one_game.played == expected && pair.two_game.played == expected);
    });
  }
}

void a_step_may_yield_to_another_match() {
  Pair<Tape> first, second;
  for (int frame = 0; frame < 2; frame++) {
    first.advance(1, 2);
    second.advance(8, 9);
  }
  first.hear_in_turn();
  second.hear_in_turn();

  // Both are in the middle of a replay at once.
  Fiber one([&] { first.one.settle(); }), other([&] { second.one.settle(); });
  first.one_game.on(Call::step, [&] { one.yield(); });
  second.one_game.on(Call::step, [&] { other.yield(); });
  while (!one.is_done()) {
    one.resume();
    other.resume();
  }

  CHECK(first.one_game.played == (Bytes{1, 2, 1, 2}));
  CHECK(second.one_game.played == (Bytes{8, 9, 8, 9}));
}

// A whole match on one fiber, which yields from half of its games' callbacks.
struct Job {
  Pair<Tape> pair;
  Bytes expected;
  std::mt19937 random;
  Fiber fiber{[this] { run(); }};

  explicit Job(unsigned seed) : random(seed) {
    pair.one_game.on_call = pair.two_game.on_call = [this](const Call &) {
      if (random() % 2) fiber.yield();
    };
  }

  void run() {
    for (int frame = 1; frame <= 12; frame++) {
      const std::uint8_t one = random(), two = random();
      pair.advance(one, two);
      expected.insert(expected.end(), {one, two});
      if (frame % 3 == 0) pair.hear_in_turn();
    }

    pair.one.settle();
    pair.two.settle();
  }
};

void each_game_gets_its_own_fight_however_fibers_are_scheduled() {
  std::mt19937 random(1);
  for (int round = 0; round < 60; round++) {
    std::deque<Job> jobs;
    for (int count = 0; count <= round % 3; count++) jobs.emplace_back(random());

    while (!jobs.empty()) {
      Job &job = jobs[random() % jobs.size()];
      if (!job.fiber.is_done()) {
        if (random() % 4) job.fiber.resume();
        else std::thread([&] { job.fiber.resume(); }).join();
      }

      if (const Job &oldest = jobs.front(); oldest.fiber.is_done()) {
        CHECK(oldest.pair.one_game.played == oldest.expected);
        CHECK(oldest.pair.two_game.played == oldest.expected);
        jobs.pop_front();
      }
    }
  }
}

}  // namespace

int main() {
  each_snapshot_comes_back_as_it_was_saved();
  a_game_is_asked_for_a_fingerprint_at_each_checkpoint();
  buttons_count_after_the_input_delay();
  a_silent_peer_means_waiting();
  strays_are_refused();
  a_restart_in_another_process_is_noticed();
  every_bit_of_a_match_id_counts();
  a_config_is_accepted_exactly_when_it_is_valid();
  a_game_may_drive_another_session();
  a_game_that_calls_its_own_session_aborts();
  a_game_that_calls_its_own_rehearsal_aborts();
  matches_on_different_threads_keep_apart();
  each_game_gets_its_own_fight_however_fibers_are_scheduled();
  a_step_may_yield_to_another_match();
  std::puts("session_test: passed");
}
