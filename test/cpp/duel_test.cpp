// Plays scripted duels over bad links, and holds each frame against the same duel with no lag.
#include "check.hpp"
#include "diarist.hpp"
#include "random_duel.hpp"

using namespace duel;
using namespace sim;

namespace {

// An engine that checks each call against the scripts, which the library can't see.
struct Witness : Engine {
  Setup setup;
  int max_rollback = 0;
  std::int64_t confirmed = 0;  // What the session said before the call.
  std::vector<rollback::Inputs> inputs;
  std::vector<State> states;
  bool is_rewound = false;
  int rewinds = 0, longest_rewind = 0, endings_undone = 0;

  void restore(std::span<const std::uint8_t> snapshot) noexcept override {
    Engine::restore(snapshot);
    is_rewound = true;
    rewinds++;
  }

  void step(std::int64_t frame, rollback::Inputs given, bool is_replay) noexcept override {
    CHECK(frame >= confirmed);
    CHECK(is_replay == (frame < std::ssize(states)));
    CHECK(state == (frame == 0 ? State{} : states.at(frame - 1)));
    if (is_rewound) check_rewind_to(frame);
    is_rewound = false;

    Engine::step(frame, given, is_replay);
    if (!is_replay) {
      inputs.emplace_back();
      states.emplace_back();
    }

    endings_undone += states.at(frame).is_over() && !state.is_over();
    inputs.at(frame) = given;
    states.at(frame) = state;
  }

  void check_rewind_to(std::int64_t frame) {
    const rollback::Inputs guessed = inputs.at(frame), held = setup.inputs_on(frame);
    CHECK(guessed.one != held.one || guessed.two != held.two);
    longest_rewind = std::max<int>(longest_rewind, std::ssize(states) - frame);
    CHECK(longest_rewind <= max_rollback);
  }
};

struct CheckedMatch : Match<Witness> {
  // Plays the match to its end.
  explicit CheckedMatch(const Setup &setup) : Match(setup) {
    for (int side : {0, 1}) {
      machines[side].game.setup = setup;
      machines[side].game.max_rollback = setup.sides[side].max_rollback;
    }

    const std::vector<State> truth = fight_with_no_lag(setup);
    while (!is_finished(*this)) {
      CHECK(now < 1'000'000);
      tick();
      for (auto &machine : machines) check_progress(machine, truth);
    }

    for (int side : {0, 1}) {
      auto &machine = machines[side];
      CHECK(machine.game.state == truth.back());

      // Each damaged packet was refused as malformed, and no other was refused for any reason.
      CHECK(machine.refused[rollback::BadPacket::malformed] == links[1 - side].damaged_arrivals);
      CHECK(machine.refused.size() == 1);
    }
  }

  static void check_progress(Machine<Witness> &machine, const std::vector<State> &truth) {
    Witness &game = machine.game;
    const std::int64_t confirmed = machine.session.confirmed_frames();
    CHECK(confirmed >= game.confirmed);
    CHECK(machine.session.frame() == std::ssize(game.states));
    CHECK(machine.session.frame() - confirmed <= game.max_rollback);
    for (; game.confirmed < confirmed; game.confirmed++) {
      const State &expected = game.confirmed < std::ssize(truth) ? truth[game.confirmed] : truth.back();
      CHECK(game.states[game.confirmed] == expected);
    }
  }
};

void a_win_on_a_wrong_guess_is_undone() {
  const CheckedMatch match(comeback_over({.lag = 5}));
  const Witness &one = match.machines[0].game;
  CHECK(one.endings_undone > 0);
  CHECK(one.state.fighters[0].health == 0 && one.state.fighters[1].health == 1);
}

void a_predictable_player_causes_no_rewinds() {
  Setup setup = comeback_over({.lag = 3, .jitter = 4, .percent_lost = 30, .percent_repeated = 20});
  follow(setup, {Script{{forward, 60}, {slash, 11}, {forward, 12}, {slash, 11}}, Script{}});
  const CheckedMatch match(setup);
  CHECK(match.machines[0].game.rewinds == 0);
  CHECK(match.machines[1].game.rewinds == 5);  // One for each change of buttons.
}

void ordinary_lag_never_holds_up_the_game() {
  const CheckedMatch match(comeback_over({.lag = 4, .jitter = 2, .percent_lost = 5}));
  for (const auto &machine : match.machines) CHECK(machine.stalls.empty() && machine.easings.empty());
}

void an_outage_is_waited_out() {
  const CheckedMatch match(comeback_over({.lag = 2, .outage_from = 78, .outage_until = 678}));
  for (const auto &machine : match.machines) CHECK(machine.stalls.size() > 590);
}

void the_side_that_began_first_eases_off() {
  Setup setup = comeback_over({.lag = 2});
  setup.sides[1].frozen_until = 5;
  const CheckedMatch match(setup);
  CHECK(match.machines[0].easings.size() == 4 && match.machines[1].easings.empty());
}

void a_damaged_packet_is_no_worse_than_a_lost_one() {
  Setup setup = comeback_over({.lag = 4, .jitter = 3, .percent_lost = 20, .percent_damaged = 20});
  for (setup.seed = 0; setup.seed < 100; setup.seed++) {
    const CheckedMatch match(setup);
    for (const Link &link : match.links) CHECK(link.damaged_arrivals.size() >= 10);
  }
}

void random_duels_over_random_links_end_as_with_no_lag(Setup (*make_setup)(unsigned seed)) {
  int rewinds = 0, longest_rewind = 0, endings_undone = 0;
  for (unsigned seed = 0; seed < 1000; seed++) {
    const CheckedMatch match(make_setup(seed));
    for (const auto &machine : match.machines) {
      rewinds += machine.game.rewinds;
      longest_rewind = std::max(longest_rewind, machine.game.longest_rewind);
      endings_undone += machine.game.endings_undone > 0;
    }
  }

  // The duels have to be hard enough to show something.
  std::printf("%d rewinds, of up to %d frames. %d players saw an ending undone.\n", rewinds,
              longest_rewind, endings_undone);
  CHECK(rewinds > 10'000 && longest_rewind == 120 && endings_undone > 50);
}

// GUIDE.md's advice: however they're split, the two delays have to add up to the round trip, and
// two frames more for the gap that easing leaves alone.
void delays_that_cover_the_round_trip_end_the_rewinds() {
  for (int lag = 1; lag <= 10; lag++) {
    for (unsigned seed = 0; seed < 121; seed++) {
      Setup setup = random_setup_with_delays(seed);
      if (setup.sides[0].input_delay + setup.sides[1].input_delay < 2 * lag + 2) continue;
      for (Side &side : setup.sides) side.link = {.lag = lag};

      // Easing takes a few seconds to share the delays out.
      Match<Engine> match(setup);
      while (match.now < 600) match.tick();
      while (match.now < 700) {
        match.tick();
        for (const auto &machine : match.machines) {
          CHECK(machine.session.confirmed_frames() == machine.session.frame());
        }
      }
    }
  }
}

// Boils one tick's calls down into a number. The two records below depend on just how.
void add_tick(std::uint64_t &digest, const std::vector<Entry> &diary) {
  const auto add = [&](std::initializer_list<std::int64_t> numbers) {
    for (const std::int64_t number : numbers) digest = digest * 1'000'003 + number;
  };

  for (const Entry &entry : diary) {
    switch (entry.kind) {
      case Call::save: add({1}); break;
      case Call::restore: add({2, entry.state.hash()}); break;
      case Call::step: add({3, entry.frame, entry.one, entry.two, entry.is_replay}); break;
      case Call::fingerprint: add({4}); break;
    }
  }
  add({5});
}

std::uint64_t digest_of_duels(Setup (*make_setup)(unsigned seed), bool ignores_easing) {
  std::uint64_t digest = 0;
  for (unsigned seed = 0; seed < 300; seed++) {
    Match<Diarist<>> match(make_setup(seed));
    std::uint64_t by_side[2] = {};
    for (auto &machine : match.machines) machine.side.ignores_easing = ignores_easing;
    while (!is_finished(match)) {
      CHECK(match.now < 1'000'000);
      match.tick();
      for (int side : {0, 1}) add_tick(by_side[side], match.machines[side].game.take_diary());
    }

    for (const std::uint64_t of_side : by_side) digest = digest * 31 + of_side;
  }
  return digest;
}

// This number has to be recorded again after any change to when a side eases.
void with_no_delay_engines_get_the_calls_that_were_recorded() {
  CHECK(digest_of_duels(random_setup, false) == 0xfe49'3072'663b'd3ff);
}

// This number doesn't depend on when a side eases, so a change to that must leave it alone.
void apart_from_easing_engines_get_the_calls_that_they_always_got() {
  CHECK(digest_of_duels(random_setup_with_delays, true) == 0xff4d'86e2'f904'227a);
}

}  // namespace

int main() {
  a_win_on_a_wrong_guess_is_undone();
  a_predictable_player_causes_no_rewinds();
  ordinary_lag_never_holds_up_the_game();
  an_outage_is_waited_out();
  the_side_that_began_first_eases_off();
  a_damaged_packet_is_no_worse_than_a_lost_one();
  random_duels_over_random_links_end_as_with_no_lag(random_setup);
  random_duels_over_random_links_end_as_with_no_lag(random_setup_with_delays);
  delays_that_cover_the_round_trip_end_the_rewinds();
  with_no_delay_engines_get_the_calls_that_were_recorded();
  apart_from_easing_engines_get_the_calls_that_they_always_got();
  std::puts("duel_test: passed");
}
