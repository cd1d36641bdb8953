// Runs the library at its largest sizes, and prints what that costs.
#include <malloc.h>

#include <chrono>
#include <cstring>

#include "check.hpp"
#include "counter.hpp"
#include "match.hpp"
#include "pair.hpp"

using namespace rollback;

namespace {

// A game of any size, whose state is a hash of all its inputs, kept at both ends of the snapshot.
struct Ballast : FingerprintedGame {
  std::size_t snapshot_size;
  std::uint64_t hash = 0;

  explicit Ballast(std::size_t size = 16) : snapshot_size(size) {}

  void save(std::vector<std::uint8_t> &snapshot) noexcept override {
    snapshot.resize(snapshot_size);
    std::memcpy(snapshot.data(), &hash, sizeof hash);
    std::memcpy(snapshot.data() + snapshot_size - sizeof hash, &hash, sizeof hash);
  }

  void restore(std::span<const std::uint8_t> snapshot) noexcept override {
    CHECK(snapshot.size() == snapshot_size);
    std::memcpy(&hash, snapshot.data(), sizeof hash);
    CHECK(std::memcmp(&hash, snapshot.last(sizeof hash).data(), sizeof hash) == 0);
  }

  void step(std::int64_t, Inputs inputs, bool) noexcept override {
    hash = (hash * 1'000'003 + inputs.one) * 1'000'003 + inputs.two;
  }

  Fingerprint fingerprint() noexcept override { return hash; }
};

// These use all 32 bits and change on every frame, so every guess is wrong.
Buttons mashing(int side, std::int64_t frame) { return (frame * 2 + side + 1) * 2'654'435'761u; }

void time_a_match(std::int64_t frames, std::size_t snapshot_size, int max_rollback, int lag,
                  int input_delay = 0) {
  sim::Setup setup = {.seed = UINT64_MAX};  // That's the widest match id.
  for (int at : {0, 1}) {
    setup.sides[at] = {.link = {.lag = lag, .jitter = 3, .percent_lost = 10},
                       .max_rollback = max_rollback,
                       .input_delay = input_delay,
                       .buttons = std::bind_front(mashing, at),
                       .stops_at_frame = frames};
  }

  sim::Match<Ballast> match(setup);
  auto &[one, two] = match.machines;
  one.game.snapshot_size = two.game.snapshot_size = snapshot_size;

  const auto start = std::chrono::steady_clock::now();
  while (one.session.confirmed_frames() < frames || two.session.confirmed_frames() < frames) {
    CHECK(match.now < frames * 3 + 1000);
    match.tick();
  }
  const std::chrono::duration<double, std::micro> taken = std::chrono::steady_clock::now() - start;

  Ballast no_lag;
  for (std::int64_t frame = 0; frame < frames; frame++) {
    no_lag.step(frame, setup.inputs_on(frame), false);
  }

  for (const auto &machine : match.machines) {
    CHECK(machine.game.hash == no_lag.hash && !machine.session.drift() && machine.refused.empty());
  }

  const std::size_t largest_packet = std::max(match.links[0].longest_sent, match.links[1].longest_sent);
  CHECK(largest_packet <= max_packet_size);
  std::printf("%8lld frames, %7zu-byte snapshots, max_rollback %3d: %7.1f us a tick, packets to %zu bytes\n",
              static_cast<long long>(frames), snapshot_size, max_rollback,
              taken.count() / match.now / 2, largest_packet);
}

// The bytes that this thread has from glibc's malloc, which the library uses too.
std::int64_t heap_in_use() {
  const auto heap = mallinfo2();
  return heap.uordblks + heap.hblkhd;
}

void memory_is_bounded_and_given_back() {
  constexpr int snapshot_size = 32 << 10, max_rollback = 8;
  // For the sessions themselves, and what malloc keeps at hand. One more snapshot wouldn't fit.
  constexpr int allowance = snapshot_size - 1;
  // Each session also has the buffer that its game saves into.
  constexpr int for_snapshots = 2 * (max_rollback + 1) * snapshot_size;

  const std::int64_t before = heap_in_use();
  {
    Ballast games[] = {Ballast(snapshot_size), Ballast(snapshot_size)};
    Session sessions[] = {{{9, Player::one, max_rollback}, games[0]},
                          {{9, Player::two, max_rollback}, games[1]}};
    for (int round = 0; round < 2000; round++) {
      for (int side : {0, 1}) CHECK(!sessions[side].receive(sessions[1 - side].packet()));
      for (int side : {0, 1}) {
        Session &session = sessions[side];
        while (session.advance(mashing(side, session.frame())) != Progress::too_far_ahead) {}
      }

      // Both sides have now guessed all that they may.
      const std::int64_t held = heap_in_use() - before;
      CHECK(for_snapshots <= held && held <= for_snapshots + allowance);
    }
  }
  CHECK(heap_in_use() - before <= allowance);
}

void a_session_that_is_calling_nothing_is_freed_even_from_the_step_of_another_match() {
  constexpr int snapshot_size = 32 << 10, allowance = snapshot_size - 1;
  Pair other_match;
  Ballast game(snapshot_size);
  const std::int64_t before = heap_in_use();
  std::optional<Session> session(std::in_place, Config{9, Player::one}, game);
  play_until(*session, 8, 1);
  CHECK(session->confirmed_frames() == 0 && heap_in_use() - before >= 8 * snapshot_size);

  other_match.one_game.on(Call::step, [&] { session.reset(); });
  other_match.advance(1, 2);
  CHECK(!session && heap_in_use() - before <= allowance);

  other_match.play_with_swaps(30);
  CHECK(other_match.one.agreed_frames() == 30 && other_match.one_game.count == 90);
}

void a_rehearsal_holds_one_snapshot_for_each_frame_of_its_depth() {
  constexpr int snapshot_size = 32 << 10, allowance = snapshot_size - 1;
  const std::int64_t before = heap_in_use();
  for (const int depth : {1, 120}) {
    Ballast game(snapshot_size);
    Rehearsal rehearsal(depth, game);
    for (int frame = 0; frame < 100'000; frame++) {
      CHECK(!rehearsal.advance({mashing(0, frame), mashing(1, frame)}));
    }

    // There's also the buffer that the game saves into.
    CHECK(heap_in_use() - before <= (depth + 1) * snapshot_size + allowance);
  }
  CHECK(heap_in_use() - before <= allowance);
}

// Player two has a slip, so with fingerprints on both sides there's drift from then on.
void fingerprints_never_pile_up() {
  const auto play_long = [](auto &pair, std::int64_t slip) {
    pair.two_game.slips[slip] = 1;
    pair.play_with_swaps(1000);
    const std::int64_t early = heap_in_use();
    pair.play_with_swaps(100'000);
    CHECK(heap_in_use() - early <= 1024);  // For what malloc keeps at hand.
    CHECK(pair.one.packet().size() < 100 && pair.two.packet().size() < 100);
  };

  Pair<Counter, PlainCounter> mixed;
  play_long(mixed, 19);
  for (const Session *session : {&mixed.one, &mixed.two}) {
    CHECK(session->agreed_frames() == 0 && !session->drift());
  }

  for (const std::int64_t slip : {19, 99'999}) {
    Pair pair;
    play_long(pair, slip);
    for (const Session *session : {&pair.one, &pair.two}) {
      CHECK(session->agreed_frames() == slip - 9 && session->drift().value().checkpoint == slip + 1);
    }
  }
}

// Makes the last four bytes the CRC-32 of the rest, as a forger could.
sim::Packet with_right_checksum(sim::Packet datagram) {
  datagram.resize(datagram.size() - 4);
  std::uint32_t crc = ~0u;
  for (const std::uint8_t byte : datagram) {
    crc ^= byte;
    for (int bit = 0; bit < 8; bit++) crc = crc >> 1 ^ (crc & 1 ? 0xedb8'8320 : 0);
  }

  for (int shift = 0; shift < 32; shift += 8) datagram.push_back(~crc >> shift);
  return datagram;
}

void the_largest_datagrams_of_junk_are_refused() {
  Ballast game;
  Session session({9, Player::one}, game);
  CHECK(with_right_checksum(session.packet()) == session.packet());
  for (int byte = 0; byte < 256; byte++) {
    // After a record's opening, some of these bytes nest as deeply as there's room for.
    sim::Packet junk(65'535, byte);
    for (const int first : {byte, int(session.packet()[0])}) {
      junk[0] = first;
      CHECK(session.receive(junk) == BadPacket::malformed);
      CHECK(session.receive(with_right_checksum(junk)) == BadPacket::malformed);
    }
  }
}

}  // namespace

int main() {
  constexpr std::int64_t minute = 60 * 60;
  time_a_match(8 * 60 * minute, 64, 8, 4);
  time_a_match(minute, 64 << 10, 8, 4);
  time_a_match(minute / 6, 1 << 20, 8, 4);
  time_a_match(minute, 4 << 10, 120, 130);
  time_a_match(minute, 4 << 10, 120, 140, 10);
  memory_is_bounded_and_given_back();
  a_session_that_is_calling_nothing_is_freed_even_from_the_step_of_another_match();
  a_rehearsal_holds_one_snapshot_for_each_frame_of_its_depth();
  fingerprints_never_pile_up();
  the_largest_datagrams_of_junk_are_refused();
  std::puts("limits_test: passed");
}
