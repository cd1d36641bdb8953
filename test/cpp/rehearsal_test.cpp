// Rehearses sound engines and broken ones.
#include <climits>
#include <string>

#include "check.hpp"
#include "counter.hpp"
#include "fiber.hpp"
#include "fork.hpp"
#include "online.hpp"
#include "spy.hpp"
#include "thrown.hpp"

using namespace rollback;

namespace {

void each_call_plays_a_frame_and_replays_the_latest() {
  Spy<Counter> game;
  std::string steps;  // Their frames, with an r for a replay.
  game.on_call = [&](const Call &call) {
    if (call.kind != Call::step) return;
    CHECK(call.inputs.one == 1 && call.inputs.two == 2);
    steps += call.is_replay ? " r" : " ";
    steps += std::to_string(call.frame);
  };

  Rehearsal rehearsal(3, game);
  for (int call = 0; call < 5; call++) {
    CHECK(!rehearsal.advance({1, 2}));
    steps += ";";
  }

  CHECK(steps == " 0 r0; 1 r0 r1; 2 r0 r1 r2; 3 r1 r2 r3; 4 r2 r3 r4;");
  CHECK(game.count == 15);
}

void the_duel_rehearses_to_its_end() {
  const sim::Setup setup = duel::comeback_over({});
  const std::vector<duel::State> truth = duel::fight_with_no_lag(setup);
  for (const int depth : {1, 8, 120}) {
    duel::Engine game;
    Rehearsal rehearsal(depth, game);
    for (int frame = 0; frame < std::ssize(truth); frame++) {
      CHECK(!rehearsal.advance(setup.inputs_on(frame)));
      CHECK(game.state == truth[frame]);
    }
  }
}

// Its snapshot leaves out the bonus.
struct BonusCounter : Counter {
  std::uint32_t bonus = 0;

  void step(std::int64_t frame, Inputs inputs, bool is_replay) noexcept override {
    Counter::step(frame, inputs, is_replay);
    count += bonus;
    if (frame == 5) bonus = 1;
  }
};

void check_the_bonus_is_found(int depth, Mismatch expected) {
  Spy<BonusCounter> game;
  Rehearsal rehearsal(depth, game);
  for (int call = 0; call < 5; call++) CHECK(!rehearsal.advance({1, 2}));
  CHECK(rehearsal.advance({1, 2}) == expected && game.count == expected.replayed);

  const int calls = game.calls();
  CHECK(rehearsal.advance({1, 2}) == expected && game.calls() == calls);
}

void a_field_that_the_snapshot_leaves_out_is_found() {
  check_the_bonus_is_found(3, {.frame = 3, .first = 12, .replayed = 13});
  check_the_bonus_is_found(1, {.frame = 5, .first = 18, .replayed = 19});
}

// Its snapshot leaves out a flag, which is set for one step in every `cycle`.
struct FlagCounter : Counter {
  int cycle, steps = 0;

  explicit FlagCounter(int length) : cycle(length) {}

  void step(std::int64_t, Inputs inputs, bool) noexcept override {
    count += steps++ % cycle == 0 ? inputs.one : inputs.two;
  }
};

// Nobody holds anything at first, while the rewinds are still short of the depth.
std::optional<Mismatch> rehearse_a_cycle(int cycle, int depth) {
  FlagCounter game(cycle);
  Rehearsal rehearsal(depth, game);
  for (int frame = 0; frame < 3600; frame++) {
    const Inputs inputs = frame < 120 ? Inputs{} : Inputs{1, 2};
    if (const auto mismatch = rehearsal.advance(inputs)) return mismatch;
  }
  return std::nullopt;
}

void a_cycle_is_missed_at_the_depths_that_it_divides_and_found_at_depth_1() {
  CHECK(rehearse_a_cycle(2, 1) == (Mismatch{.frame = 120, .first = 1, .replayed = 2}));
  CHECK(!rehearse_a_cycle(2, 8));

  for (int cycle = 2; cycle <= 120; cycle++) {
    CHECK(rehearse_a_cycle(cycle, 1));
    if (120 % cycle == 0) CHECK(!rehearse_a_cycle(cycle, 120));
  }
}

// Five calls to a rehearsal, on a fiber that yields in every step.
struct YieldingRehearsal {
  Inputs inputs;
  Spy<Counter> game = {};
  Rehearsal rehearsal{3, game};
  Fiber fiber{[this] {
    game.on(Call::step, [this] { fiber.yield(); });
    for (int call = 0; call < 5; call++) CHECK(!rehearsal.advance(inputs));
  }};
};

void two_rehearsals_may_take_turns_in_their_steps() {
  YieldingRehearsal first = {{1, 2}}, second = {{8, 9}};
  while (!first.fiber.is_done() || !second.fiber.is_done()) {
    first.fiber.resume();
    second.fiber.resume();
    CHECK(first.fiber.is_done() == second.fiber.is_done());
  }

  CHECK(first.game.steps == 17 && second.game.steps == 17);
  CHECK(first.game.count == 15 && second.game.count == 85);
}

void calling_one_while_its_step_has_yielded_aborts() {
  const Ending ending = run_in_a_fork([] {
    YieldingRehearsal first = {{1, 2}}, second = {{8, 9}};
    first.fiber.resume();
    second.fiber.resume();
    (void)first.rehearsal.advance({1, 2});
  });
  CHECK(ending.is_abort("rollback: a Game called the Rehearsal that was calling it\n"));
}

void a_bad_depth_or_a_game_without_fingerprints_throws() {
  std::vector<int> depths = {INT_MIN, 1 << 16, INT_MAX};
  for (int depth = -260; depth <= 260; depth++) depths.push_back(depth);

  for (const int depth : depths) {
    const bool is_in_range = 1 <= depth && depth <= 120;
    const char *const bad_depth = "rollback: depth has to be from 1 to 120";
    CHECK(thrown_by_making<Rehearsal>(depth, Counter()) == (is_in_range ? "" : bad_depth));
    CHECK(thrown_by_making<Rehearsal>(depth, PlainCounter()) ==
          (is_in_range ? "rollback: a Rehearsal needs a FingerprintedGame" : bad_depth));
  }
}

}  // namespace

int main() {
  each_call_plays_a_frame_and_replays_the_latest();
  the_duel_rehearses_to_its_end();
  a_field_that_the_snapshot_leaves_out_is_found();
  a_cycle_is_missed_at_the_depths_that_it_divides_and_found_at_depth_1();
  two_rehearsals_may_take_turns_in_their_steps();
  calling_one_while_its_step_has_yielded_aborts();
  a_bad_depth_or_a_game_without_fingerprints_throws();
  std::puts("rehearsal_test: passed");
}
