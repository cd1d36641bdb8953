// Rollback for two-player games: the C++20 interface. Compile rollback.cpp with your game. That file
// needs exceptions, though the game doesn't.
#pragma once

#include <cstdint>
#include <memory>
#include <optional>
#include <span>
#include <vector>

namespace rollback {

// What a player holds down in one frame. The game decides what each bit means.
using Buttons = std::uint32_t;

// Stands for a state of the game. The library only compares it.
using Fingerprint = std::uint32_t;

struct Inputs {
  Buttons one, two;
};

enum class Player { one, two };

enum class Progress {
  advanced,       // It played a new frame.
  too_far_ahead,  // Wait: it has guessed as many frames as it may.
  easing,         // Wait for one tick, to let the other side catch up.
};

enum class BadPacket {
  malformed,     // The bytes aren't a packet, or were damaged on the way.
  wrong_match,   // It has another match's id.
  wrong_player,  // It's an echo, or both sides think that they're the same player.
  restarted,     // It's from, or meant for, another run of one of the games. See GUIDE.md.
  impossible,    // Its frames or fingerprints can't have come from this match's other session.
};

// The first checkpoint at which the two games differ.
struct Drift {
  std::int64_t checkpoint;  // How many frames had been played.
  Fingerprint here, there;  // This side's fingerprint, and the other's.

  bool operator==(const Drift &) const = default;
};

// A frame that came out differently when a Rehearsal replayed it.
struct Mismatch {
  std::int64_t frame;           // The first frame is 0.
  Fingerprint first, replayed;  // The fingerprint after its first play, and after its replay.

  bool operator==(const Mismatch &) const = default;
};

inline constexpr std::size_t max_packet_size = 1200;

class FingerprintedGame;

// Your engine. Its state must depend only on the inputs that it has been stepped with, in the same
// way on both machines. These methods may yield their fiber, and be resumed on any thread.
//
// While a Session or Rehearsal is calling one of them, any use of it aborts, whether by the Game or
// from outside a call that has yielded. But it may be destroyed, so long as that call never returns,
// as when the game exits or its fiber is never resumed. Its memory isn't given back then. If the call
// does return, the program aborts with a message.
class Game {
 public:
  virtual ~Game() = default;

  // Writes the whole state of the game to `snapshot`, which is empty at first.
  virtual void save(std::vector<std::uint8_t> &snapshot) noexcept = 0;

  // Goes back to a state that `save` wrote. The bytes are only lent, and may have any alignment.
  virtual void restore(std::span<const std::uint8_t> snapshot) noexcept = 0;

  // Plays one frame. The first is frame 0. `is_replay` is true if the frame was played before.
  virtual void step(std::int64_t frame, Inputs inputs, bool is_replay) noexcept = 0;

 private:
  // Null if the game offers none. It's not a dynamic_cast, since many games are built without RTTI.
  friend FingerprintedGame *fingerprints_of(Game &game) { return game.as_fingerprinted_game(); }
  virtual FingerprintedGame *as_fingerprinted_game() noexcept { return nullptr; }
};

// An engine that offers fingerprints. Derive from this in place of Game to have drift noticed.
class FingerprintedGame : public Game {
 public:
  // Returns a number for the present state, which has to be the same on both machines. Leave out
  // whatever may differ, such as sparks and the camera. A Session asks each time that a step brings
  // the game to a checkpoint, which is after 10 frames, 20, 30 and so on. A Rehearsal asks after
  // every step.
  virtual Fingerprint fingerprint() noexcept = 0;

 private:
  FingerprintedGame *as_fingerprinted_game() noexcept final { return this; }
};

struct Config {
  // The same on both sides, and new for each match, so that a late packet can't get into a rematch.
  std::uint64_t match_id;
  // Which player is at this machine.
  Player player;
  // The most frames that may be played on guesses, from 1 to 120. The two sides may differ.
  int max_rollback = 8;
  // How many frames later this player's buttons count, from 0 to 10. The two sides may differ.
  int input_delay = 0;
};

// One side of a match. It's tied to the first session of the other player whose packet it accepts.
// Use it from one thread at a time.
class Session {
 public:
  // The game has to be at frame 0, and to outlive the session. Throws std::invalid_argument if
  // `player`, `max_rollback` or `input_delay` is out of range.
  Session(Config config, Game &game);
  ~Session();  // During a call to the game, only if that call never returns. See Game.
  Session(const Session &) = delete;
  Session &operator=(const Session &) = delete;

  // Takes in a packet, which may be late, repeated or out of order. If it's refused, this returns
  // the reason, and nothing has changed.
  std::optional<BadPacket> receive(std::span<const std::uint8_t> packet);

  // Corrects any wrong guess, and then plays one new frame. `buttons` counts `input_delay` frames
  // after that one. If it waits, `buttons` wasn't used.
  [[nodiscard]] Progress advance(Buttons buttons);

  // Corrects any wrong guess without playing a new frame. Returns how many frames were replayed.
  std::int64_t settle();

  // The packet to send. Send one on every tick, even while waiting.
  [[nodiscard]] std::vector<std::uint8_t> packet() const;

  // How many frames have been played.
  [[nodiscard]] std::int64_t frame() const;

  // How many frames are final. Don't announce a winner until the last blow is among them.
  [[nodiscard]] std::int64_t confirmed_frames() const;

  // How many local inputs the other side is known to have. That includes the empty ones of an input
  // delay, so it may be ahead of `frame`.
  [[nodiscard]] std::int64_t delivered_frames() const;

  // The latest checkpoint up to which all of the two sides' fingerprints matched, or 0. Like `drift`,
  // it's brought up to date by `advance` and `settle`.
  [[nodiscard]] std::int64_t agreed_frames() const;

  // The first checkpoint whose final fingerprints differ. Once there's one, it never changes, and
  // nor does `agreed_frames`. The session plays on regardless.
  [[nodiscard]] std::optional<Drift> drift() const;

  // The checkpoint up to which the other side is known to have this side's fingerprints, or 0.
  [[nodiscard]] std::int64_t delivered_checkpoint() const;

  // Whether the other game is known to offer no fingerprints. It's false until a packet is accepted.
  [[nodiscard]] bool peer_lacks_fingerprints() const;

 private:
  struct Inner;
  std::unique_ptr<Inner> inner_;
};

// Finds a game's rewinding bugs on one machine, with no link. Use it from one thread at a time.
// Unsaved state can be missed if its cycle divides the depth, so rehearse at depth 1 too.
class Rehearsal {
 public:
  // The game has to be at frame 0, and to outlive the rehearsal. Throws std::invalid_argument unless
  // `depth` is from 1 to 120, and the game is a FingerprintedGame.
  Rehearsal(int depth, Game &game);
  ~Rehearsal();  // During a call to the game, only if that call never returns. See Game.
  Rehearsal(const Rehearsal &) = delete;
  Rehearsal &operator=(const Rehearsal &) = delete;

  // Plays one new frame, goes back by `depth` frames or to the start, and replays them. At the first
  // that differs from its first play, it stops and leaves the game in the state that differed. Later
  // calls return the same report, and don't call the game.
  [[nodiscard]] std::optional<Mismatch> advance(Inputs inputs);

 private:
  struct Inner;
  std::unique_ptr<Inner> inner_;
};

}  // namespace rollback
