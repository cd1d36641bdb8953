// The tests' one way to count the calls that a game gets, or to do something in the middle of one.
#pragma once

#include <functional>

#include "check.hpp"
#include "rollback.hpp"

// A call from the library to a game.
struct Call {
  enum Kind { save, restore, step, fingerprint };

  Kind kind;
  // Of a step.
  std::int64_t frame = 0;
  rollback::Inputs inputs = {};
  bool is_replay = false;
  // Of a save or a restore. These are the library's own bytes, which are only lent.
  std::span<const std::uint8_t> snapshot = {};
};

// Plays as `Engine` does.
template <class Engine>
struct Spy : Engine {
  int saves = 0, restores = 0, steps = 0, fingerprints = 0;
  rollback::Fingerprint last_fingerprint = 0;

  // Each call ends with this, and doesn't touch the game afterward. So it may destroy the game.
  std::function<void(const Call &)> on_call = [](const Call &) {};

  // Sets `on_call` to a hook for just one kind of call.
  void on(Call::Kind kind, std::function<void()> hook) {
    on_call = [=](const Call &call) {
      if (call.kind == kind) hook();
    };
  }

  int calls() const { return saves + restores + steps + fingerprints; }

  void save(std::vector<std::uint8_t> &snapshot) noexcept override {
    CHECK(snapshot.empty());
    Engine::save(snapshot);
    saves++;
    const std::size_t size = snapshot.size();
    on_call({.kind = Call::save, .snapshot = snapshot});
    CHECK(snapshot.size() == size);
  }

  void restore(std::span<const std::uint8_t> snapshot) noexcept override {
    Engine::restore(snapshot);
    restores++;
    on_call({.kind = Call::restore, .snapshot = snapshot});
  }

  void step(std::int64_t frame, rollback::Inputs inputs, bool is_replay) noexcept override {
    Engine::step(frame, inputs, is_replay);
    steps++;
    on_call({Call::step, frame, inputs, is_replay});
  }

  // This only overrides anything if `Engine` offers fingerprints.
  rollback::Fingerprint fingerprint() noexcept {
    const rollback::Fingerprint given = last_fingerprint = Engine::fingerprint();
    fingerprints++;
    on_call({Call::fingerprint});
    return given;
  }
};
