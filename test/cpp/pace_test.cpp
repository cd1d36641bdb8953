// Plays long matches over links that keep to a timetable, and looks at who has to wait.
// It reads GUIDE.md, so run it in the package's folder.
#include <fstream>
#include <map>
#include <numeric>
#include <random>
#include <string>

#include "check.hpp"
#include "counter.hpp"
#include "match.hpp"
#include "spy.hpp"

using namespace sim;

namespace {

using CounterMatch = Match<Spy<Counter>>;

Setup between(const Side &one, const Side &two, bool is_exchanged = false) {
  return {{is_exchanged ? two : one, is_exchanged ? one : two}};
}

void play_until(CounterMatch &match, int end) {
  while (match.now < end) match.tick();
  for (const auto &machine : match.machines) CHECK(machine.refused.empty());
}

// Plays until `end`, and returns how often either side eased or was too far ahead from `start` on.
// The machines forget their earlier waits.
int waits_between(CounterMatch &match, int start, int end) {
  play_until(match, start);
  for (auto &machine : match.machines) machine.easings = machine.stalls = {};
  play_until(match, end);
  const auto &[one, two] = match.machines;
  return one.easings.size() + one.stalls.size() + two.easings.size() + two.stalls.size();
}

// The last eight packets of every two seconds come with the one after them.
int every_two_seconds(int made) { return made % 120 >= 112 ? 120 - made % 120 : 0; }

const Conditions steady = {.lag = 3}, held_up = {.lag = 3, .hold_up = every_two_seconds};

void packets_that_are_held_up_soon_cost_no_tick() {
  // These only arrive on every tenth tick.
  const Conditions in_batches = {.lag = 3, .hold_up = [](int made) { return 9 - (made + 2) % 10; }};
  for (const bool is_exchanged : {false, true}) {
    for (const Conditions &rough : {held_up, in_batches}) {
      CounterMatch match(between({steady}, {rough}, is_exchanged));
      CHECK(waits_between(match, 1200, 36'000) == 0);
    }
  }
}

void nor_do_packets_that_are_lost_when_the_limits_differ() {
  const HoldUp loses = [](int made) { return made % 120 >= 116 ? std::nullopt : std::optional(0); };
  for (const bool is_exchanged : {false, true}) {
    for (const auto &[lag, input_delay] : {std::pair{10, 0}, {10, 2}, {6, 0}}) {
      const Conditions sound = {.lag = lag}, lossy = {.lag = lag, .hold_up = loses};
      CounterMatch match(between({sound, 8, input_delay}, {lossy, 30, input_delay}, is_exchanged));
      CHECK(waits_between(match, 1200, 36'000) == 0);
    }
  }
}

void jitter_seldom_costs_a_tick() {
  for (unsigned seed = 0; seed < 3; seed++) {
    std::mt19937 random(seed);
    const Conditions jittery = {.lag = 5, .hold_up = [&](int) { return int(random() % 7); }};
    CounterMatch match(between({.link = {.lag = 5}}, {jittery}));
    play_until(match, 36'000);
    for (const auto &machine : match.machines) {
      CHECK(machine.easings.size() <= 40 && machine.stalls.size() <= 45);
    }
  }
}

void easing_resumes_once_the_link_is_steady() {
  const HoldUp for_a_minute = [](int made) { return made < 3600 ? every_two_seconds(made) : 0; };
  CounterMatch match(between({steady}, {.link = {.lag = 3, .hold_up = for_a_minute}}));
  for (int tick = 5400; tick < 6000; tick++) {
    CHECK(waits_between(match, tick, tick + 1) == 0);
    CHECK(std::abs(match.machines[0].guesses() - match.machines[1].guesses()) <= 2);
  }
}

std::vector<int> ticks_from(int first, int last) {
  std::vector<int> ticks(last - first + 1);
  std::iota(ticks.begin(), ticks.end(), first);
  return ticks;
}

void a_single_hold_up_holds_easing_back_until_it_is_forgotten() {
  const HoldUp once = [](int made) { return made < 120 ? every_two_seconds(made) : 0; };
  CounterMatch match(between({steady}, {.link = {.lag = 3, .hold_up = once}}));
  play_until(match, 1200);

  const auto &[one, two] = match.machines;
  CHECK(one.stalls == ticks_from(120, 122) && one.easings.empty());
  CHECK(two.stalls.empty() && two.easings == (std::vector{610, 627}));
  CHECK(one.guesses() == 2 && two.guesses() == 4);
}

void a_frozen_game_is_waited_for_and_then_eased_toward() {
  CounterMatch match(between({steady}, {.link = steady, .frozen_from = 600, .frozen_until = 660}));
  play_until(match, 1200);

  const auto &[one, two] = match.machines;
  CHECK(one.stalls == ticks_from(608, 662) && one.easings == (std::vector{672, 683, 694, 713}));
  CHECK(two.stalls.empty() && two.easings.empty());
  CHECK(one.guesses() == 4 && two.guesses() == 2);
}

// Holds up the packets of `length` ticks in every `period`.
struct RepeatedHoldUp {
  enum Fate { lost, queued, overtaken };

  int period, phase, length;
  Fate fate;

  std::optional<int> operator()(int made) const {
    const int ticks_left = length - (made + phase) % period;
    if (ticks_left <= 0) return 0;
    if (fate == lost) return std::nullopt;
    return fate == queued ? ticks_left : length;
  }
};

// Either way or both. So the packets that would tell of one hold-up may be lost in the other.
void any_hold_up_that_the_limits_have_room_for_soon_costs_no_tick() {
  std::mt19937 random(1);
  const auto below = [&](int limit) { return static_cast<int>(random() % limit); };
  for (int round = 0; round < 500; round++) {
    const int period = 60 + below(181), phases = below(2) ? period : 12;

    // Each side has to guess for as long as the other's inputs may take, less the other's delay.
    Side sides[2];
    int to_guess = 0;
    for (Side &side : sides) {
      const int lag = 1 + below(12);
      const RepeatedHoldUp hold_up = {period, below(phases), below(3) ? below(16) : 0,
                                      static_cast<RepeatedHoldUp::Fate>(below(3))};
      side = {.link = {.lag = lag, .hold_up = hold_up}, .input_delay = below(2) ? below(11) : 0};
      to_guess += lag + hold_up.length - side.input_delay;
    }

    // Half of the time there's hardly any room to spare.
    const int room = std::max(to_guess, 2) + below(below(2) ? 3 : 30);
    sides[0].max_rollback = 1 + below(room - 1);
    sides[1].max_rollback = room - sides[0].max_rollback;
    sides[below(2)].in_lobby_until = below(2) ? below(60) : 0;
    CounterMatch match(between(sides[0], sides[1]));
    CHECK(waits_between(match, 1200, 3000) == 0);
  }
}

// The faster side has to lose the ticks that the other misses, and no more.
void a_slower_clock_is_helped_without_being_pushed_past_its_limit() {
  for (const int slow_every : {20, 100, 1000}) {
    for (const Conditions &link : {steady, held_up}) {
      CounterMatch match(between({link}, {.link = steady, .slow_every = slow_every}));
      const int waits = waits_between(match, 6000, 12'000);
      CHECK(std::ssize(match.machines[0].easings) == waits && std::abs(waits - 6000 / slow_every) <= 1);
    }
  }
}

// The delay that each row of GUIDE.md's table gives, by its ping.
std::map<int, int> advised_delays() {
  std::map<int, int> delays;
  std::ifstream readme("GUIDE.md");
  for (std::string line; std::getline(readme, line);) {
    int ping, delay;
    if (std::sscanf(line.c_str(), "| %d ms | %d |", &ping, &delay) == 2) delays[ping] = delay;
  }

  CHECK(!delays.empty());
  return delays;
}

void each_advised_delay_spares_both_players_however_late_one_starts() {
  for (const auto &[ping, delay] : advised_delays()) {
    const int lag = (ping * 60 + 1999) / 2000;  // Half of the ping, in frames, rounded up.
    CHECK(delay == std::min(lag + 1, 10));
    for (int start = 0; start <= 60; start++) {
      const Side side = {.link = {.lag = lag}, .input_delay = delay};
      Setup setup = between(side, side);
      setup.sides[1].in_lobby_until = start;
      CounterMatch match(setup);
      play_until(match, 1800);
      for (auto &machine : match.machines) machine.game.restores = 0;
      CHECK(waits_between(match, 1800, 2400) == 0);
      for (const auto &machine : match.machines) CHECK(machine.game.restores == 0);
    }
  }
}

void a_frame_less_has_the_side_in_front_rewound_by_one_frame_on_every_tick() {
  const Side side = {.link = steady, .input_delay = 3};
  Setup setup = between(side, side);
  setup.sides[1].in_lobby_until = 1;
  CounterMatch match(setup);
  play_until(match, 4);

  auto &[one, two] = match.machines;
  for (int tick = 4; tick < 1200; tick++) {
    one.game.restores = one.game.steps = two.game.restores = two.game.steps = 0;
    CHECK(waits_between(match, tick, tick + 1) == 0);
    CHECK(one.game.restores == 1 && one.game.steps == 2);
    CHECK(two.game.restores == 0 && two.game.steps == 1);
  }
}

}  // namespace

int main() {
  packets_that_are_held_up_soon_cost_no_tick();
  nor_do_packets_that_are_lost_when_the_limits_differ();
  jitter_seldom_costs_a_tick();
  easing_resumes_once_the_link_is_steady();
  a_single_hold_up_holds_easing_back_until_it_is_forgotten();
  a_frozen_game_is_waited_for_and_then_eased_toward();
  any_hold_up_that_the_limits_have_room_for_soon_costs_no_tick();
  a_slower_clock_is_helped_without_being_pushed_past_its_limit();
  each_advised_delay_spares_both_players_however_late_one_starts();
  a_frame_less_has_the_side_in_front_rewound_by_one_frame_on_every_tick();
  std::puts("pace_test: passed");
}
