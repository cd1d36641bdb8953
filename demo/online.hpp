// Plays the duel on two machines, over a simulated link. Machine::tick is what a real game would do.
#pragma once

#include <map>
#include <random>
#include <set>

#include "duel.hpp"

namespace duel {

using Packet = std::vector<std::uint8_t>;

// Times are in ticks, of which a game has 60 a second.
struct Conditions {
  int delay = 0;
  int jitter = 0;  // Each packet takes up to this much longer, which reorders them.
  int percent_lost = 0;
  int percent_repeated = 0;
  int outage_from = 0, outage_to = 0;  // Everything that's sent in this time is lost.
  int percent_damaged = 0;             // These have one to three bytes changed.
};

// One direction of the link.
class Link {
 public:
  Link(Conditions conditions, unsigned seed) : conditions_(conditions), random_(seed) {}

  void send(int now, const Packet &packet) {
    const bool is_down = conditions_.outage_from <= now && now < conditions_.outage_to;
    if (is_down || below(100) < conditions_.percent_lost) return;
    for (int copies = below(100) < conditions_.percent_repeated ? 2 : 1; copies > 0; copies--) {
      const int due = now + conditions_.delay + below(conditions_.jitter + 1);
      const bool is_damaged =
          conditions_.percent_damaged > 0 && below(100) < conditions_.percent_damaged;
      in_flight_.emplace(due, Parcel{is_damaged ? damage(packet) : packet, is_damaged});
    }
  }

  std::optional<Packet> arrival(int now) {
    if (in_flight_.empty() || in_flight_.begin()->first > now) return std::nullopt;
    Parcel parcel = std::move(in_flight_.extract(in_flight_.begin()).mapped());
    if (parcel.is_damaged) damaged_arrivals.push_back(parcel.packet);
    return std::move(parcel.packet);
  }

  std::vector<Packet> damaged_arrivals;

 private:
  struct Parcel {
    Packet packet;
    bool is_damaged;
  };

  int below(int limit) { return random_() % limit; }

  // This has its own generator, so that a packet's size has no say in what becomes of later ones.
  Packet damage(Packet packet) {
    std::minstd_rand random(random_());
    std::set<int> places;  // No place twice, or one change could undo another.
    for (int count = 1 + random() % 3; count > 0; count--) places.insert(random() % packet.size());
    for (const int at : places) packet[at] ^= 1 + random() % 255;
    return packet;
  }

  Conditions conditions_;
  std::mt19937 random_;
  std::multimap<int, Parcel> in_flight_;  // By time of arrival.
};

// One player's machine. `Game` is Engine, or something that also watches what it's told to do.
template <class Game>
struct Machine {
  Game game;
  rollback::Session session;
  Script script;
  bool ignores_easing = false;
  int stalls = 0, easings = 0;
  std::map<rollback::BadPacket, std::vector<Packet>> refused;

  Machine(rollback::Config config, Script moves) : session(config, game), script(std::move(moves)) {}

  // A last blow on the screen may rest on a guess, or on a bug. It only counts once it's agreed.
  bool is_decided() const {
    return game.state.is_over() && session.agreed_frames() >= game.state.frames;
  }

  bool is_void() const { return !is_decided() && session.drift(); }

  // The other side needs this one's fingerprints to reach the same verdict.
  bool may_leave() const {
    if (is_void()) return session.delivered_checkpoint() >= session.drift()->checkpoint;
    return is_decided() && session.delivered_checkpoint() >= game.state.frames;
  }

  void tick(int now, Link &incoming, Link &outgoing) {
    while (const auto packet = incoming.arrival(now)) {
      if (const auto reason = session.receive(*packet)) refused[*reason].push_back(*packet);
    }

    // It plays on after the last blow, which can't be agreed until the next checkpoint.
    const Buttons buttons = buttons_at(script, session.frame());
    rollback::Progress progress = session.advance(buttons);
    if (ignores_easing && progress == rollback::Progress::easing) progress = session.advance(buttons);
    stalls += progress == rollback::Progress::too_far_ahead;
    easings += progress == rollback::Progress::easing;

    outgoing.send(now, session.packet());
  }
};

struct Setup {
  Scripts scripts = comeback;
  std::array<Conditions, 2> conditions = {};  // For what each player sends.
  std::array<int, 2> max_rollback = {8, 8};
  int late_start = 0;  // How many ticks after player one player two begins.
  unsigned seed = 1;
  std::array<int, 2> input_delay = {0, 0};

  rollback::Config config(int side) const {
    return {seed, static_cast<rollback::Player>(side), max_rollback[side], input_delay[side]};
  }

  // What each player holds on each frame, which is their script moved later by their own delay.
  Scripts delayed_scripts() const {
    Scripts delayed = scripts;
    for (int side : {0, 1}) delayed[side].insert(delayed[side].begin(), {rest, input_delay[side]});
    return delayed;
  }
};

inline Setup random_setup(unsigned seed) {
  std::mt19937 random(seed);
  const auto below = [&](int limit) { return static_cast<int>(random() % limit); };
  const Buttons moves[] = {rest, forward, forward, back, slash, slash | forward, parry};

  Setup setup = {.scripts = {}, .late_start = below(40), .seed = seed};
  for (int side : {0, 1}) {
    const int longest_hold = 1 + below(30);
    for (int count = 0; count < 200; count++) {
      setup.scripts[side].push_back({moves[below(std::size(moves))], 1 + below(longest_hold)});
    }

    const int outage_from = below(300);
    setup.conditions[side] = {below(15), below(20), below(80), below(30), outage_from,
                              outage_from + below(200)};
    setup.max_rollback[side] = std::array{1, 2, 8, 30, 120}[below(5)];
  }
  return setup;
}

// Any 121 seeds in a row have every pair of delays.
inline Setup random_setup_with_delays(unsigned seed) {
  Setup setup = random_setup(seed);
  setup.input_delay = {static_cast<int>(seed % 11), static_cast<int>(seed / 11 % 11)};
  return setup;
}

template <class Game>
struct Match {
  std::array<Machine<Game>, 2> machines;
  std::array<Link, 2> links;
  int late_start;
  int now = 0;

  explicit Match(const Setup &setup)
      : machines{{{setup.config(0), setup.scripts[0]}, {setup.config(1), setup.scripts[1]}}},
        links{{{setup.conditions[0], setup.seed * 2}, {setup.conditions[1], setup.seed * 2 + 1}}},
        late_start(setup.late_start) {}

  bool is_finished() const { return machines[0].may_leave() && machines[1].may_leave(); }

  void tick() {
    machines[0].tick(now, links[1], links[0]);
    if (now >= late_start) machines[1].tick(now, links[0], links[1]);
    now++;
  }
};

}  // namespace duel
