// Shows the scripted duel on both players' screens, over a bad link.
#include <cstdio>
#include <string>

#include "online.hpp"

using namespace duel;
using namespace sim;

namespace {

struct Screen : Engine {
  int rewinds = 0;
  int just_replayed = 0;

  void restore(std::span<const std::uint8_t> snapshot) noexcept override {
    Engine::restore(snapshot);
    rewinds++;
  }

  void step(std::int64_t frame, rollback::Inputs inputs, bool is_replay) noexcept override {
    Engine::step(frame, inputs, is_replay);
    just_replayed += is_replay;
  }
};

char sword(const Fighter &fighter, char at_rest) {
  if (fighter.health == 0) return '_';
  if (fighter.stun > 0) return '*';
  if (fighter.is_parrying) return '|';
  return fighter.swing > 0 ? '-' : at_rest;
}

std::string draw(const State &state) {
  constexpr int scale = 4, columns = stage_width / scale + 1;
  const auto &[one, two] = state.fighters;
  const int left = one.ground / scale, right = columns - 1 - two.ground / scale;

  std::string stage(columns, ' ');
  stage[left] = one.health > 0 ? '1' : 'x';
  stage[left + 1] = sword(one, '/');
  stage[right] = two.health > 0 ? '2' : 'x';
  stage[right - 1] = sword(two, '\\');
  return std::string(one.health, '#') + std::string(3 - one.health, '.') + " [" + stage + "] " +
         std::string(3 - two.health, '.') + std::string(two.health, '#');
}

std::string news(const Machine<Screen> &machine) {
  if (is_decided(machine)) return "agreed";
  if (is_void(machine)) return "void";
  if (machine.game.just_replayed > 0) return "rewound " + std::to_string(machine.game.just_replayed);
  return machine.game.state.is_over() ? "over?" : "";
}

void report(const char *who, const State &state) {
  const auto &[one, two] = state.fighters;
  const char *verdict = one.health == two.health ? "a draw" : one.health > two.health ? "1 wins" : "2 wins";
  std::printf("%-9s %s  %s after %d frames", who, draw(state).c_str(), verdict, state.frames);
}

}  // namespace

int main() {
  const Conditions bad = {.lag = 4, .jitter = 3, .percent_lost = 20, .percent_repeated = 5};
  const Setup setup = comeback_over(bad);
  Match<Screen> match(setup);
  auto &[one, two] = match.machines;

  std::puts("Packets take 4 to 7 ticks, and one in five is lost.");
  std::puts("# health   - slash   | parry   * stunned   x down\n");
  std::printf("tick  %-47s %s\n", "Player 1's screen", "Player 2's screen");

  std::string shown;
  while (!is_finished(match)) {
    one.game.just_replayed = two.game.just_replayed = 0;
    match.tick();

    // Only the ticks on which something happens are shown.
    const std::string latest = news(one) + "," + news(two);
    if (latest == shown || latest == ",") continue;
    shown = latest;
    std::printf("%4d  %s %-11s %s %s\n", match.now, draw(one.game.state).c_str(), news(one).c_str(),
                draw(two.game.state).c_str(), news(two).c_str());
  }

  std::puts("");
  if (is_void(one) || is_void(two)) {
    std::puts("The two games drifted apart, so the match is void.");
    return 1;
  }

  for (const auto *machine : {&one, &two}) {
    report(machine == &one ? "Player 1" : "Player 2", machine->game.state);
    std::printf(" (rewinds: %d, waits: %zu)\n", machine->game.rewinds,
                machine->stalls.size() + machine->easings.size());
  }

  const State truth = fight_with_no_lag(setup).back();
  report("No lag", truth);
  std::puts("");
  return one.game.state == truth && two.game.state == truth ? 0 : 1;
}
