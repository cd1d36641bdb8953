// Plays any game on two machines, over a simulated link. Machine::tick is what a real game would do.
#pragma once

#include <array>
#include <functional>

#include "link.hpp"
#include "rollback.hpp"

namespace sim {

// One player's settings, and what happens to them. A span of ticks stops short of its `until`.
struct Side {
  Conditions link = {};  // For the packets that this side sends.
  int max_rollback = 8;
  int input_delay = 0;

  // What's given to the call that plays a frame. Unless it's replaced, every guess is wrong.
  std::function<rollback::Buttons(std::int64_t)> buttons = [](std::int64_t frame) { return frame + 1; };

  // A frozen game accepts, plays and sends nothing. That's also how one starts late.
  int frozen_from = 0, frozen_until = 0;
  int slow_every = 0;  // A slower clock has it frozen on one tick in this many.

  // In the lobby, and once it has stopped, a game still trades packets, but plays no new frame.
  int in_lobby_until = 0;
  std::int64_t stops_at_frame = INT64_MAX;

  bool ignores_easing = false;

  bool is_frozen(int now) const {
    return (frozen_from <= now && now < frozen_until) || (slow_every > 0 && now % slow_every == 0);
  }

  // What the player holds on a frame, which is their buttons moved later by their input delay.
  rollback::Buttons held_on(std::int64_t frame) const {
    return frame < input_delay ? 0 : buttons(frame - input_delay);
  }
};

struct Setup {
  std::array<Side, 2> sides = {};
  std::uint64_t seed = 1;  // It's the match's id too.

  rollback::Inputs inputs_on(std::int64_t frame) const {
    return {sides[0].held_on(frame), sides[1].held_on(frame)};
  }
};

// One player's machine.
template <class Game>
struct Machine {
  Side side;
  Game game;
  rollback::Session session;
  std::vector<int> stalls, easings;  // The ticks on which it was too far ahead, and on which it eased.
  std::map<rollback::BadPacket, std::vector<Packet>> refused;

  Machine(const Setup &setup, int at)
      : side(setup.sides[at]),
        session({setup.seed, static_cast<rollback::Player>(at), side.max_rollback, side.input_delay},
                game) {}

  std::int64_t guesses() const { return session.frame() - session.confirmed_frames(); }

  // Accepts the packets that are due, is called to play, and makes a packet.
  void tick(int now, Link &incoming, Link &outgoing) {
    if (side.is_frozen(now)) return;

    while (const auto packet = incoming.arrival(now)) {
      if (const auto reason = session.receive(*packet)) refused[*reason].push_back(*packet);
    }

    if (now >= side.in_lobby_until && session.frame() < side.stops_at_frame) play(now);
    else session.settle();

    outgoing.send(now, session.packet());
  }

 private:
  void play(int now) {
    using enum rollback::Progress;
    const rollback::Buttons buttons = side.buttons(session.frame());
    rollback::Progress progress = session.advance(buttons);
    if (side.ignores_easing && progress == easing) progress = session.advance(buttons);
    if (progress == too_far_ahead) stalls.push_back(now);
    if (progress == easing) easings.push_back(now);
  }
};

template <class Game>
struct Match {
  std::array<Machine<Game>, 2> machines;
  std::array<Link, 2> links;  // By who sends on them.
  int now = 0;

  explicit Match(const Setup &setup)
      : machines{{{setup, 0}, {setup, 1}}},
        links{Link(setup.sides[0].link, setup.seed * 2),
              Link(setup.sides[1].link, setup.seed * 2 + 1)} {}

  void tick() {
    for (int at : {0, 1}) machines[at].tick(now, links[1 - at], links[at]);
    now++;
  }
};

}  // namespace sim
