// Rollback for two-player games: the C++20 interface. Compile rollback.cpp with your game.
#pragma once

#include <cstdint>
#include <optional>
#include <span>
#include <vector>

#include "rollback.h"

namespace rollback {

// What a player holds down in one frame. The game decides what each bit means.
using Buttons = std::uint32_t;

// Both players' buttons, as the members `one` and `two`.
using Inputs = rollback_Inputs;

enum class Player : std::uint8_t { one = rollback_Player_one, two = rollback_Player_two };

enum class Progress : std::uint8_t {
  advanced = rollback_Progress_advanced,            // It played a new frame.
  too_far_ahead = rollback_Progress_too_far_ahead,  // Wait: it has guessed as much as it may.
  easing = rollback_Progress_easing,                // Wait one tick, for the other side to catch up.
};

enum class BadPacket : std::uint8_t {
  malformed = rollback_BadPacket_malformed,        // The bytes aren't a packet.
  wrong_match = rollback_BadPacket_wrong_match,    // It has another match's id.
  wrong_player = rollback_BadPacket_wrong_player,  // An echo, or both sides are the same player.
  impossible = rollback_BadPacket_impossible,      // The other session can't have sent it.
};

inline constexpr std::size_t max_packet_size = rollback_max_packet_size;

// Your engine. Its state must depend only on the inputs that it has been stepped with, in the same
// way on both machines. These methods mustn't call the Session that's calling them.
class Game {
 public:
  virtual ~Game() = default;

  // Writes the whole state of the game to `snapshot`, which is empty at first.
  virtual void save(std::vector<std::uint8_t> &snapshot) noexcept = 0;

  // Goes back to a state that `save` wrote. The bytes are only lent, and may have any alignment.
  virtual void restore(std::span<const std::uint8_t> snapshot) noexcept = 0;

  // Plays one frame. The first is frame 0. `is_replay` is true if the frame was played before.
  virtual void step(std::int64_t frame, Inputs inputs, bool is_replay) noexcept = 0;
};

struct Config {
  // The same on both sides, and new for each match, so that a late packet can't get into a rematch.
  std::uint64_t match_id;
  // Which player is at this machine.
  Player player;
  // The most frames that may be played on guesses, from 1 to 120. The two sides may differ.
  int max_rollback = 8;
};

// One side of a match. Use it from one thread at a time.
class Session {
 public:
  // The game has to be at frame 0, and to outlive the session. Throws std::invalid_argument if
  // `max_rollback` is out of range.
  Session(Config config, Game &game);
  ~Session();
  Session(const Session &) = delete;
  Session &operator=(const Session &) = delete;

  // Takes in a packet, which may be late, repeated or out of order. If it's refused, this returns
  // the reason, and nothing has changed.
  std::optional<BadPacket> receive(std::span<const std::uint8_t> packet);

  // Corrects any wrong guess, and then plays one new frame. If it waits, `buttons` wasn't used.
  [[nodiscard]] Progress advance(Buttons buttons);

  // Corrects any wrong guess without playing a new frame. Returns how many frames were replayed.
  std::int64_t settle();

  // The packet to send. Send one on every tick, even while waiting.
  [[nodiscard]] std::vector<std::uint8_t> packet() const;

  // How many frames have been played.
  [[nodiscard]] std::int64_t frame() const;

  // How many frames are final. Don't announce a winner until the last blow is among them.
  [[nodiscard]] std::int64_t confirmed_frames() const;

  // How many local inputs the other side is known to have.
  [[nodiscard]] std::int64_t delivered_frames() const;

 private:
  class Call;
  void refuse_reentry() const;

  rollback_Session handle_;
  Game &game_;
  std::vector<std::uint8_t> snapshot_;  // Reused for each save. The library keeps its own copy.
  bool is_in_call_ = false;
};

}  // namespace rollback
