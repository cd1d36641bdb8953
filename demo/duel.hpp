// A tiny sword duel on a line. It stands in for a real engine, and knows nothing of the network.
#pragma once

#include <algorithm>
#include <array>
#include <bit>
#include <cstring>
#include <type_traits>

#include "rollback.hpp"

namespace duel {

using rollback::Buttons;

enum Button : Buttons { rest = 0, forward = 1, back = 2, slash = 4, parry = 8 };

inline constexpr int stage_width = 100;
inline constexpr int closest = 16;
inline constexpr int reach = 24;
inline constexpr int knockback = 12;
inline constexpr int swing_frames = 10;
inline constexpr int stun_frames = 20;
inline constexpr int time_limit = 60 * 60;

struct Fighter {
  int ground = 16;  // How far from the fighter's own wall.
  int health = 3;
  int swing = 0;  // Frames until the blade lands.
  int stun = 0;   // Frames until the fighter can act.
  int is_parrying = false;  // Not a bool, so that a snapshot has no padding.

  bool operator==(const Fighter &) const = default;
};

struct State {
  std::array<Fighter, 2> fighters;
  int frames = 0;  // This stops with the fight, so at the end it's the fight's length.

  bool operator==(const State &) const = default;

  int gap() const { return stage_width - fighters[0].ground - fighters[1].ground; }

  bool is_over() const {
    return fighters[0].health == 0 || fighters[1].health == 0 || frames == time_limit;
  }

  // FNV-1a, a field at a time, so that it's the same whatever a machine's byte order.
  std::uint32_t hash() const {
    std::uint32_t mixed = 2'166'136'261;
    for (const int field : std::bit_cast<std::array<int, sizeof(State) / sizeof(int)>>(*this)) {
      mixed = (mixed ^ field) * 16'777'619;
    }
    return mixed;
  }

  void step(rollback::Inputs inputs) {
    if (is_over()) return;
    frames++;

    // Both act on what they saw before the frame, so that neither has the edge.
    const int room = gap() - closest;
    const std::array lands = {act(fighters[0], inputs.one, room), act(fighters[1], inputs.two, room)};
    if (gap() > reach) return;
    if (lands[0]) strike(fighters[0], fighters[1]);
    if (lands[1]) strike(fighters[1], fighters[0]);
  }

 private:
  // Returns whether the fighter's blade lands on this frame.
  static bool act(Fighter &fighter, Buttons buttons, int room) {
    fighter.is_parrying = false;
    if (fighter.stun > 0) fighter.stun--;
    else if (fighter.swing > 0) return --fighter.swing == 0;
    else if (buttons & parry) fighter.is_parrying = true;
    else if (buttons & slash) fighter.swing = swing_frames;
    else if ((buttons & forward) && room >= 2) fighter.ground++;
    else if ((buttons & back) && fighter.ground > 0) fighter.ground--;
    return false;
  }

  static void strike(Fighter &attacker, Fighter &defender) {
    if (defender.is_parrying) {
      attacker.stun = stun_frames;
      return;
    }

    defender.health--;
    defender.swing = 0;
    defender.ground = std::max(defender.ground - knockback, 0);
  }
};

static_assert(std::has_unique_object_representations_v<State>);

// The methods that the library calls. With rollback::Game as its base, it offers no fingerprints.
template <class Base>
struct BasicEngine : Base {
  State state;

  void save(std::vector<std::uint8_t> &snapshot) noexcept override {
    snapshot.resize(sizeof state);
    std::memcpy(snapshot.data(), &state, sizeof state);
  }

  void restore(std::span<const std::uint8_t> snapshot) noexcept override {
    std::memcpy(&state, snapshot.data(), sizeof state);
  }

  void step(std::int64_t, rollback::Inputs inputs, bool) noexcept override { state.step(inputs); }

  rollback::Fingerprint fingerprint() noexcept { return state.hash(); }
};

using Engine = BasicEngine<rollback::FingerprintedGame>;
using PlainEngine = BasicEngine<rollback::Game>;

// A player's moves in order, each held for some frames. After the last one, the player rests.
struct Move {
  Buttons buttons;
  int frames;
};

using Script = std::vector<Move>;
using Scripts = std::array<Script, 2>;

inline Buttons buttons_at(const Script &script, std::int64_t frame) {
  for (const Move &move : script) {
    if (frame < move.frames) return move.buttons;
    frame -= move.frames;
  }
  return rest;
}

// One lands two blows. Two parries the third on its very last frame, and comes back to win.
inline const Scripts comeback = {
    Script{{forward, 26}, {slash, 11}, {forward, 12}, {slash, 11}, {forward, 12}, {slash, 11},
           {rest, 21}, {forward, 30}, {back, 4}, {forward, 10}, {slash, 11}},
    Script{{forward, 26}, {rest, 56}, {parry, 3}, {slash, 11}, {forward, 12}, {slash, 11},
           {forward, 22}, {slash, 11}},
};

}  // namespace duel
