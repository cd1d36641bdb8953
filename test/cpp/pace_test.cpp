// Plays long matches over links that keep to a timetable, and looks at who has to wait.
// It reads README.md, so run it in the package's folder.
#include <array>
#include <fstream>
#include <functional>
#include <map>
#include <random>
#include <string>

#include "check.hpp"
#include "counter.hpp"
#include "spy.hpp"

using namespace rollback;

namespace {

// One direction of a link: when a packet that's made on a tick arrives, unless it's lost.
using Route = std::function<std::optional<int>(int made)>;

Route steady(int lag) {
  return [=](int made) { return made + lag; };
}

// One player's settings, and the route that their packets take.
struct Setup {
  Route route;
  int max_rollback = 8;
  int input_delay = 0;
  int first_tick = 0;  // Before this, the player only trades packets.
  int slow_every = 0;  // A slower clock misses one tick in this many.
};

struct Side {
  Setup setup;
  Spy<Counter> game;
  Session session;
  std::multimap<int, std::vector<std::uint8_t>> inbox;  // By time of arrival.
  int easings = 0, stalls = 0;

  Side(Player player, const Setup &chosen)
      : setup(chosen), session({7, player, chosen.max_rollback, chosen.input_delay}, game) {}

  std::int64_t guesses() const { return session.frame() - session.confirmed_frames(); }

  // Accepts the packets that are due, is called to play with new buttons, and makes a packet.
  void tick(int now, Side &other) {
    if (setup.slow_every > 0 && now % setup.slow_every == 0) return;

    while (!inbox.empty() && inbox.begin()->first <= now) {
      CHECK(!session.receive(inbox.extract(inbox.begin()).mapped()));
    }

    if (now >= setup.first_tick) {
      const Progress progress = session.advance(now + 1);
      easings += progress == Progress::easing;
      stalls += progress == Progress::too_far_ahead;
    }

    if (const auto due = setup.route(now)) other.inbox.emplace(*due, session.packet());
  }
};

struct Match {
  std::array<Side, 2> sides;
  int now = 0;

  Match(const Setup &one, const Setup &two, bool is_exchanged = false)
      : sides{{{Player::one, is_exchanged ? two : one},
               {Player::two, is_exchanged ? one : two}}} {}

  void play_until(int end) {
    for (; now < end; now++) {
      for (int side : {0, 1}) sides[side].tick(now, sides[1 - side]);
    }
  }

  // Plays until `end`, and returns how often either side eased or was too far ahead from `start` on.
  int waits_between(int start, int end) {
    play_until(start);
    for (Side &side : sides) side.easings = side.stalls = 0;
    play_until(end);
    return sides[0].easings + sides[0].stalls + sides[1].easings + sides[1].stalls;
  }
};

// Lag 3, but the last eight packets of every two seconds come with the one after them.
std::optional<int> held_up(int made) {
  return (made % 120 >= 112 ? made / 120 * 120 + 120 : made) + 3;
}

void packets_that_are_held_up_soon_cost_no_tick() {
  const Route in_batches = [](int made) { return (made + 3 + 9) / 10 * 10; };
  for (const bool is_exchanged : {false, true}) {
    for (const Route &rough : {Route(held_up), in_batches}) {
      CHECK(Match({steady(3)}, {rough}, is_exchanged).waits_between(1200, 36'000) == 0);
    }
  }
}

void nor_do_packets_that_are_lost_when_the_limits_differ() {
  for (const bool is_exchanged : {false, true}) {
    for (const auto &[lag, input_delay] : {std::pair{10, 0}, {10, 2}, {6, 0}}) {
      const Route lossy = [lag = lag](int made) {
        return made % 120 >= 116 ? std::nullopt : std::optional(made + lag);
      };
      Match match({steady(lag), 8, input_delay}, {lossy, 30, input_delay}, is_exchanged);
      CHECK(match.waits_between(1200, 36'000) == 0);
    }
  }
}

void jitter_seldom_costs_a_tick() {
  for (unsigned seed = 0; seed < 3; seed++) {
    std::mt19937 random(seed);
    Match match({steady(5)}, {[&](int made) { return made + 5 + int(random() % 7); }});
    match.play_until(36'000);
    for (const Side &side : match.sides) CHECK(side.easings <= 40 && side.stalls <= 45);
  }
}

void easing_resumes_once_the_link_is_steady() {
  Match match({steady(3)}, {[](int made) { return made < 3600 ? held_up(made) : made + 3; }});
  for (int tick = 5400; tick < 6000; tick++) {
    CHECK(match.waits_between(tick, tick + 1) == 0);
    CHECK(std::abs(match.sides[0].guesses() - match.sides[1].guesses()) <= 2);
  }
}

// A route on which the packets of `length` ticks in every `period` are held up.
struct HoldUps {
  enum Fate { lost, queued, overtaken };

  int lag, period, phase, length;
  Fate fate;

  std::optional<int> operator()(int made) const {
    const int ticks_left = length - (made + phase) % period;
    if (ticks_left <= 0) return made + lag;
    if (fate == lost) return std::nullopt;
    return made + lag + (fate == queued ? ticks_left : length);
  }
};

// Either way or both. So the packets that would tell of one hold-up may be lost in the other.
void any_hold_up_that_the_limits_have_room_for_soon_costs_no_tick() {
  std::mt19937 random(1);
  const auto below = [&](int limit) { return static_cast<int>(random() % limit); };
  for (int round = 0; round < 500; round++) {
    const int period = 60 + below(181), phases = below(2) ? period : 12;

    // Each side has to guess for as long as the other's inputs may take, less the other's delay.
    Setup setups[2];
    int to_guess = 0;
    for (Setup &setup : setups) {
      const HoldUps route = {1 + below(12), period, below(phases), below(3) ? below(16) : 0,
                             static_cast<HoldUps::Fate>(below(3))};
      setup = {.route = route, .input_delay = below(2) ? below(11) : 0};
      to_guess += route.lag + route.length - setup.input_delay;
    }

    // Half of the time there's hardly any room to spare.
    const int room = std::max(to_guess, 2) + below(below(2) ? 3 : 30);
    setups[0].max_rollback = 1 + below(room - 1);
    setups[1].max_rollback = room - setups[0].max_rollback;
    setups[below(2)].first_tick = below(2) ? below(60) : 0;
    CHECK(Match(setups[0], setups[1]).waits_between(1200, 3000) == 0);
  }
}

// The faster side has to lose the ticks that the other misses, and no more.
void a_slower_clock_is_helped_without_being_pushed_past_its_limit() {
  for (const int slow_every : {20, 100, 1000}) {
    for (const Route &route : {steady(3), Route(held_up)}) {
      Match match({route}, {.route = steady(3), .slow_every = slow_every});
      const int waits = match.waits_between(6000, 12'000);
      CHECK(match.sides[0].easings == waits && std::abs(waits - 6000 / slow_every) <= 1);
    }
  }
}

// The delay that each row of README.md's table gives, by its ping.
std::map<int, int> advised_delays() {
  std::map<int, int> delays;
  std::ifstream readme("README.md");
  for (std::string line; std::getline(readme, line);) {
    int ping, delay;
    if (std::sscanf(line.c_str(), "| %d ms | %d |", &ping, &delay) == 2) delays[ping] = delay;
  }

  CHECK(!delays.empty());
  return delays;
}

void each_advised_delay_spares_both_players_however_late_one_starts() {
  for (const auto &[ping, delay] : advised_delays()) {
    const int lag = (ping * 60 + 1999) / 2000;  // Half of the ping, in frames, rounded up.
    CHECK(delay == std::min(lag + 1, 10));
    for (int first_tick = 0; first_tick <= 60; first_tick++) {
      Match match({steady(lag), 8, delay}, {steady(lag), 8, delay, first_tick});
      match.play_until(1800);
      for (Side &side : match.sides) side.game.restores = 0;
      CHECK(match.waits_between(1800, 2400) == 0);
      for (const Side &side : match.sides) CHECK(side.game.restores == 0);
    }
  }
}

}  // namespace

int main() {
  packets_that_are_held_up_soon_cost_no_tick();
  nor_do_packets_that_are_lost_when_the_limits_differ();
  jitter_seldom_costs_a_tick();
  easing_resumes_once_the_link_is_steady();
  any_hold_up_that_the_limits_have_room_for_soon_costs_no_tick();
  a_slower_clock_is_helped_without_being_pushed_past_its_limit();
  each_advised_delay_spares_both_players_however_late_one_starts();
  std::puts("pace_test: passed");
}
