// Destroys sessions and rehearsals in the middle of their calls. Each try has its own process.
#include <sys/mman.h>
#include <unistd.h>

#include <algorithm>
#include <functional>

#include "check.hpp"
#include "counter.hpp"
#include "fiber.hpp"
#include "fork.hpp"
#include "pair.hpp"
#include "spy.hpp"

using namespace rollback;

// Each object has its own pages, which are locked when it's deleted. So any later touch is a crash.
void *operator new(std::size_t size) {
  void *const pages = mmap(nullptr, size, PROT_READ | PROT_WRITE, MAP_PRIVATE | MAP_ANONYMOUS, -1, 0);
  CHECK(pages != MAP_FAILED);
  return pages;
}

void operator delete(void *pages, std::size_t size) noexcept { mprotect(pages, size, PROT_NONE); }
void operator delete(void *pages) noexcept { operator delete(pages, 1); }

namespace {

constexpr char line[] = "a line of the replay\n";

void write_a_buffered_line() { std::fputs(line, fdopen(dup(STDERR_FILENO), "w")); }

void play_a_new_match() {
  Pair pair;
  pair.play_with_swaps(30);
  CHECK(pair.one.agreed_frames() == 30 && pair.one_game.count == 90);
}

void a_step_may_exit_though_its_session_or_rehearsal_is_static() {
  for (const bool is_rehearsal : {false, true}) {
    const Ending ending = run_in_a_fork([&] {
      static Spy<Counter> game;
      static Session session({7, Player::one}, game);
      static Rehearsal rehearsal(8, game);
      write_a_buffered_line();
      game.on(Call::step, [] { std::exit(0); });
      if (is_rehearsal) (void)rehearsal.advance({1, 2});
      else (void)session.advance(1);
      std::exit(2);
    });
    CHECK(ending.is_clean(line));
  }
}

// Runs `main_loop` while a session's step has yielded.
Ending run_during_a_yield(const std::function<void(std::optional<Session> &, Fiber &)> &main_loop) {
  return run_in_a_fork([&] {
    Spy<Counter> game;
    std::optional<Session> session(std::in_place, Config{7, Player::one}, game);
    Fiber fiber([&] { (void)session->advance(1); });
    game.on(Call::step, [&] { fiber.yield(); });
    fiber.resume();
    main_loop(session, fiber);
  });
}

void a_match_may_be_left_while_its_step_has_yielded() {
  const Ending ending = run_during_a_yield([](auto &session, Fiber &) {
    session.reset();
    play_a_new_match();
  });
  CHECK(ending.is_clean());
}

void a_step_that_returns_to_a_destroyed_session_aborts() {
  const Ending resumed = run_during_a_yield([](auto &session, Fiber &fiber) {
    session.reset();
    fiber.resume();
  });
  CHECK(resumed.is_abort("destroyed"));

  const Ending returned = run_in_a_fork([] {
    Spy<Counter> game;
    std::optional<Session> session(std::in_place, Config{7, Player::one}, game);
    game.on(Call::step, [&] { session.reset(); });
    (void)session->advance(1);
  });
  CHECK(returned.is_abort("destroyed"));
}

void any_other_use_while_a_step_has_yielded_aborts() {
  const Ending ending = run_during_a_yield([](auto &session, Fiber &) { (void)session->frame(); });
  CHECK(ending.is_abort("the Session that was calling it"));
}

// What a game does at the end of one of its calls. It's kept here, since it may destroy the game.
int calls_to_go;
std::function<void()> interruption;

// What the game was lent has to stay good until it returns.
void count_down_to_the_interruption(const Call &call) {
  const std::vector lent(call.snapshot.begin(), call.snapshot.end());
  if (--calls_to_go == 0) interruption();
  CHECK(std::ranges::equal(call.snapshot, lent));
}

// `advance` and `settle` each save, restore, step and ask for a fingerprint.
struct SessionScene {
  Spy<Counter> game;
  Counter other_game;
  Session session{{7, Player::one, 30}, game}, other{{7, Player::two, 30}, other_game};

  void play() {
    play_until(session, 10, 1);
    play_until(other, 5, 2);
    CHECK(!session.receive(other.packet()) && session.settle() == 10);
    play_until(other, 8, 3);
    CHECK(!session.receive(other.packet()) && session.advance(1) == Progress::advanced);
  }
};

struct RehearsalScene {
  Spy<Counter> game;
  Rehearsal rehearsal{2, game};

  void play() {
    for (int frame = 0; frame < 3; frame++) CHECK(!rehearsal.advance({1, 2}));
  }
};

// The game is destroyed along with its session or rehearsal.
template <class Scene>
void destroying_in_any_call_is_safe() {
  Scene whole;
  whole.play();
  const int calls = whole.game.calls();
  CHECK(calls > 20);

  static std::unique_ptr<Scene> scene;
  const auto play = [] {
    scene = std::make_unique<Scene>();
    scene->game.on_call = count_down_to_the_interruption;
    scene->play();
    std::exit(2);
  };
  const auto leave_during_a_yield = [&](bool is_resumed) {
    auto fiber = std::make_unique<Fiber>(play);
    interruption = [&] { fiber->yield(); };
    fiber->resume();
    scene.reset();
    if (!is_resumed) fiber.reset();
    play_a_new_match();
    if (is_resumed) fiber->resume();
  };

  for (int call = 1; call <= calls; call++) {
    calls_to_go = call;
    interruption = [] {
      write_a_buffered_line();
      std::exit(0);
    };
    CHECK(run_in_a_fork(play).is_clean(line));

    interruption = [] { scene.reset(); };
    CHECK(run_in_a_fork(play).is_abort("destroyed"));

    CHECK(run_in_a_fork([&] { leave_during_a_yield(false); }).is_clean());
    CHECK(run_in_a_fork([&] { leave_during_a_yield(true); }).is_abort("destroyed"));
  }
}

}  // namespace

int main() {
  a_step_may_exit_though_its_session_or_rehearsal_is_static();
  a_match_may_be_left_while_its_step_has_yielded();
  a_step_that_returns_to_a_destroyed_session_aborts();
  any_other_use_while_a_step_has_yielded_aborts();
  destroying_in_any_call_is_safe<SessionScene>();
  destroying_in_any_call_is_safe<RehearsalScene>();
  std::puts("destroy_test: passed");
}
