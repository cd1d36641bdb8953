// Draws duels, and the links that they're played over. duel_test's two records are of these very ones.
#pragma once

#include "online.hpp"

namespace duel {

inline sim::Setup random_setup(unsigned seed) {
  std::mt19937 random(seed);
  const auto below = [&](int limit) { return static_cast<int>(random() % limit); };
  const Buttons moves[] = {rest, forward, forward, back, slash, slash | forward, parry};

  sim::Setup setup = {.seed = seed};
  setup.sides[1].frozen_until = below(40);
  Scripts scripts;
  for (int at : {0, 1}) {
    const int longest_hold = 1 + below(30);
    for (int count = 0; count < 200; count++) {
      scripts[at].push_back({moves[below(std::size(moves))], 1 + below(longest_hold)});
    }

    const int outage_from = below(300);
    setup.sides[at].link = {below(15), below(20), below(80), below(30), outage_from,
                            outage_from + below(200)};
    setup.sides[at].max_rollback = std::array{1, 2, 8, 30, 120}[below(5)];
  }

  follow(setup, scripts);
  return setup;
}

// Any 121 seeds in a row have every pair of input delays.
inline sim::Setup random_setup_with_delays(unsigned seed) {
  sim::Setup setup = random_setup(seed);
  setup.sides[0].input_delay = seed % 11;
  setup.sides[1].input_delay = seed / 11 % 11;
  return setup;
}

}  // namespace duel
