// Runs the example in README.md, as it's written there, on both sides of a bad link. test/hosts.sh
// cuts it out as readme_example.hpp, and this file has the parts that it leaves to the reader.
#include <semaphore>
#include <thread>

#include "check.hpp"
#include "online.hpp"

// What one player saw and heard.
struct Screen {
  sim::Side side;
  std::int64_t drifts_at = INT64_MAX;  // From this checkpoint on, its fingerprints are wrong.
  std::int64_t frames_heard = 0;  // The frames that weren't muted.
  int draws = 0, waits = 0, strays = 0, endings_undone = 0;
  std::optional<duel::State> announced = {};
  bool is_void = false;
};

thread_local Screen *screen;

struct World {
  duel::State state;
  std::int64_t frames_played = 0;

  void write(std::vector<std::uint8_t> &snapshot) const {
    snapshot.resize(sizeof state);
    std::memcpy(snapshot.data(), &state, sizeof state);
  }

  void read(std::span<const std::uint8_t> snapshot) {
    const bool was_over = is_over();
    std::memcpy(&state, snapshot.data(), sizeof state);
    screen->endings_undone += was_over && !is_over();
  }

  void update(std::int64_t frame, rollback::Buttons one, rollback::Buttons two, bool is_muted) {
    if (!is_muted) CHECK(frame == screen->frames_heard++);
    state.step({one, two});
    frames_played = frame + 1;
  }

  std::uint32_t hash() const { return state.hash() + (frames_played >= screen->drifts_at); }

  bool is_over() const { return state.is_over(); }
  std::int64_t last_blow_frame() const { return state.frames - 1; }

  void show_winner() {
    CHECK(!screen->announced || screen->announced == state);
    screen->announced = state;
  }

  void show_void() { screen->is_void = true; }
  void show_waiting() { screen->waits++; }
  void draw() { screen->draws++; }
};

rollback::Buttons read_buttons() { return screen->side.buttons(screen->frames_heard); }

constexpr int ticks = 600;

// The example keeps its thread until the match ends. So each side has one, and they take a tick in
// turn, which makes every run the same.
struct Socket {
  sim::Link &incoming, &outgoing;
  std::binary_semaphore &my_turn, &their_turn;
  int now = -1;

  bool next_tick() {
    if (now >= 0) their_turn.release();
    if (++now == ticks) return false;
    my_turn.acquire();
    return true;
  }

  std::optional<sim::Packet> receive() { return incoming.arrival(now); }
  void send(const sim::Packet &packet) { outgoing.send(now, packet); }
  void log_stray(rollback::BadPacket) { screen->strays++; }
};

#include "readme_example.hpp"

namespace {

using duel::comeback_over;

// How a match differs from one between two sound copies of the example.
struct Twist {
  std::int64_t two_drifts_at = INT64_MAX;
  std::optional<int> plain_side = {};  // This side has an engine that offers no fingerprints instead.
};

void play_a_plain_engine(Socket &socket, const sim::Setup &setup, int at) {
  sim::Machine<duel::PlainEngine> machine(setup, at);
  while (socket.next_tick()) machine.tick(socket.now, socket.incoming, socket.outgoing);
  CHECK(machine.session.confirmed_frames() >= machine.game.state.frames);
}

// Plays the comeback, and expects the example to announce the ending that it has with no lag. But if
// the games drift by checkpoint 160, which covers the last blow, then it has to void the match.
std::array<Screen, 2> play_the_comeback(const sim::Setup &setup, Twist twist = {}) {
  std::array screens = {Screen{setup.sides[0]}, Screen{setup.sides[1], twist.two_drifts_at}};
  sim::Link links[] = {{setup.sides[0].link, 1}, {setup.sides[1].link, 2}};
  std::binary_semaphore turns[] = {std::binary_semaphore(1), std::binary_semaphore(0)};
  const auto play_side = [&](int at) {
    Socket socket = {links[1 - at], links[at], turns[at], turns[1 - at]};
    if (at == twist.plain_side) return play_a_plain_engine(socket, setup, at);

    screen = &screens[at];
    play(socket, setup.seed, static_cast<rollback::Player>(at));
    CHECK(screen->is_void == (twist.two_drifts_at <= 160));
    if (screen->is_void) CHECK(!screen->announced);
    else CHECK(screen->announced == duel::fight_with_no_lag(setup).back());
    CHECK(screen->draws == ticks && screen->strays == 0);
  };

  std::thread two(play_side, 1);
  play_side(0);
  two.join();
  return screens;
}

void the_true_winner_is_named_though_the_other_engine_has_no_fingerprints() {
  CHECK(play_the_comeback(comeback_over({.lag = 5}), {.plain_side = 1})[0].endings_undone > 0);
}

void so_it_is_on_either_side_of_any_link() {
  std::mt19937 random(1);
  const auto below = [&](int limit) { return static_cast<int>(random() % limit); };
  for (unsigned seed = 0; seed < 60; seed++) {
    sim::Setup setup = comeback_over({});
    setup.seed = seed;
    for (sim::Side &side : setup.sides) {
      const int outage_from = below(200);
      side.link = {below(10), below(5), below(50), below(30), outage_from, outage_from + below(60)};
    }
    play_the_comeback(setup, {.plain_side = 1 - seed % 2});
  }
}

void a_win_on_a_wrong_guess_is_never_announced() {
  for (int lag = 1; lag <= 7; lag++) {
    const auto screens = play_the_comeback(comeback_over({.lag = lag}));
    CHECK(screens[0].waits == 0 && screens[1].waits == 0);
    if (lag >= 5) CHECK(screens[0].endings_undone > 0);
  }
}

// If it's one way and at the end, one side knows the result first, and has to go on sending.
void an_outage_is_shown_and_waited_out() {
  const sim::Conditions up = {.lag = 3, .jitter = 3, .percent_lost = 20};
  for (int from = 0; from < 200; from += 4) {
    sim::Conditions down = up;
    down.outage_from = from;
    down.outage_until = from + 60;
    play_the_comeback(comeback_over(down, up));
    play_the_comeback(comeback_over(up, down));
    const auto screens = play_the_comeback(comeback_over(down, down));
    if (from < 100) CHECK(screens[0].waits > 40 && screens[1].waits > 40);
  }
}

void drift_voids_the_match_unless_the_last_blow_was_agreed() {
  for (const int checkpoint : {10, 90, 150, 160, 170}) {
    for (int lag = 1; lag <= 12; lag++) {
      const sim::Conditions bad = {.lag = lag, .jitter = 3, .percent_lost = 50};
      play_the_comeback(comeback_over(bad), {.two_drifts_at = checkpoint});
    }
  }
}

}  // namespace

int main() {
  a_win_on_a_wrong_guess_is_never_announced();
  an_outage_is_shown_and_waited_out();
  drift_voids_the_match_unless_the_last_blow_was_agreed();
  the_true_winner_is_named_though_the_other_engine_has_no_fingerprints();
  so_it_is_on_either_side_of_any_link();
  std::puts("readme_test: passed");
}
